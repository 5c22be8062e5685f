// What the program exits with. A wrong command line is 2, which std/cli chooses.
pub const exit_ok: u8 = 0
pub const exit_failed: u8 = 1
pub const exit_incomplete: u8 = 3
