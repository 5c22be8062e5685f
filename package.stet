stet 55 sha384:26ddffcae810c9e652173bd82c143449b901fbec22662ef3d37be99e9c436ea6b13803723d2f2c6d0cbd96cded67af8a

// All that this program may access. If its code needs more, stet check says what to add.
limits src/main.stet
  // Workers start in the folder where `init` or `revise` ran, which counts as reading it, and may
  // be anywhere.
  may read anything
  may edit args
  // The control socket is in the search's folder.
  may connect to $1
  may listen on $1
  // The worker is whatever command she gave to `init` or `revise`.
  may run anything
  only src/crew, src/background may use exec.any_program
  only src/crew may use system.any_path
  // It's only ever tightened, while a journal is being made.
  only src/guard may use ProcessControl.umask
