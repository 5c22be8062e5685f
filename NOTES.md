# Notes

## Open questions
- **How narrow is "narrowed down"?** Trying every number of a deadly range alone could take longer
  than the search. So a stretch is given up whole once samples from both its ends and its inside
  have each killed a worker. That's exact for one deadly number and for an unbroken run of them.
  Where they're merely dense, harmless numbers between them may be reported as unsearched too.
- **Is a worker believed?** Yes. Nothing is searched twice to compare the answers.

## Rules that must always hold
1. The audit accounts for every number of my range exactly once: searched, given up or still to do.
2. A number counts as searched only if a worker said so, and only once that and its findings are on
   disk together, whenever the crash comes.
3. What has counted as searched stays searched, with its findings, through restarts and compaction.
4. A late or repeated report never hides a gap, and never doubles a finding.
5. Work that a dead, stuck or interrupted worker didn't confirm is handed out again.
6. A range that keeps killing workers is reported as unsearched, and the rest still gets searched.
7. Only one coordinator works in a folder, and no worker outlives it.
