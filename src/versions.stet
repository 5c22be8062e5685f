// The commands that change a search between runs. Each replaces the whole journal, so a crash
// leaves it done or not done, and there's no one line whose loss would undo it.
import ./coordinator
import ./journal
import ./ledger { Version }
import ./records { Worker }

// Records the next version of the worker, and returns its number.
pub fn revise(folder: Path, worker: Worker) -> Version {
  _locks = coordinator.lock_folder(folder)
  var contents = journal.read_undamaged(folder)
  contents.search.workers.push(worker)
  journal.rewrite(folder, contents.search, contents.ledger)
  contents.search.latest_version()
}
