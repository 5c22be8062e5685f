# nogaps
Divides a huge integer search among worker processes, and keeps an auditable record of exactly which
ranges were searched.
