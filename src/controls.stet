// How she has asked for the search to be run. It's kept in the folder, so that it outlasts a
// restart.
import error
import io
import json { Json }

pub type Workers = Int where it >= 1

// Until she chooses a number of workers, there's one for each CPU.
pub data Controls { workers: Workers? = none, is_paused: Bool = false }

Controls is Json { is_saved = true }

fn path_in(folder: Path) -> Path { "{folder}/controls.json" }

pub fn load(folder: Path) -> Controls {
  saved = io.read(path_in(folder)) catch io.Error { reason: :missing, .. } { return Controls {} }
  json.decode_saved<Controls>(saved) catch e {
    fail error.other("controls.json is damaged, so delete it: {e}")
  }
}

pub fn Controls.save(self, folder: Path) { io.save(path_in(folder), json.encode(self)) }
