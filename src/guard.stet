// Guards a search's folder. Whoever can write the journal chooses the command that runs, so other
// users are kept out of both. And only one of her own commands may change the search at a time.
import error
import file_details
import io
import unix { Process, ProcessControl }

const writable_by_all = 0o002

// Fails if the folder is another user's, or if any user can change it or its journal.
pub fn require_own(folder: Path, journal: Path) {
  details = file_details.metadata(folder, follow: true) else fail io.error(folder, :missing)
  if details.user != Process.user() { fail error.other("{folder.display()} is another user's") }
  if is_open_to_all(details.mode) {
    fail error.other("{folder.display()} can be changed by any user, so run chmod 700 on it")
  }

  if is_open_to_all(mode_of(journal)) {
    fail error.other("{journal.display()} can be changed by any user, so run chmod 600 on it")
  }

  // This refuses a link that another user has put in /tmp, and warns if others have any access.
  io.make_private_folders(folder)
}

fn is_open_to_all(mode: Int) -> Bool { (mode & writable_by_all) != 0 }

pub fn mode_of(path: Path) -> Int {
  details = file_details.metadata(path, follow: true) else fail io.error(path, :missing)
  details.mode
}

// A file's lock is lost if the file is removed, and on a network disk a folder's may not keep out
// other machines, so it takes both.
pub fn lock_folder(folder: Path) -> (io.Lock, io.Lock) {
  (lock(folder, "{folder}/"), lock(folder, "{folder}/lock"))
}

// The system releases the lock however this process ends, so it's never left stale.
fn lock(folder: Path, path: Path) -> io.Lock {
  io.lock(path, 0s) catch io.Error { reason: :busy, .. } { fail occupied(folder) }
}

pub fn occupied(folder: Path) -> error.Error {
  error.other("another coordinator is working in {folder.display()}")
}

// The next three do what io's calls do, but never make a file that every user can write.
pub fn save_new(path: Path, text: Str) {
  _umask = tighten_umask()
  io.save_new(path, text)
  close_to_others(path)
}

pub fn save(path: Path, text: Str) {
  _umask = tighten_umask()
  io.save(path, text)
  close_to_others(path)
}

// This makes an empty file if there's none.
pub fn open_to_add(path: Path, take since: io.Bookmark? = none) -> io.Appender {
  _umask = tighten_umask()
  io.open_appender(path, since)
}

// Her own umask comes back when this is dropped, since workers inherit it.
unique type TightUmask { usual: Int where 0 <= it <= 0o777 } cleanup restore_umask(usual)

fn restore_umask(usual: Int) { _ = ProcessControl.umask(usual) }

// Keeps a new file from being writable by every user, even for a moment.
fn tighten_umask() -> TightUmask {
  usual = ProcessControl.umask(0o777)
  _ = ProcessControl.umask(usual | writable_by_all)
  TightUmask { usual }
}

// The umask has no say if a file takes its mode from the one that it replaces, or from an ACL.
fn close_to_others(path: Path) {
  details = file_details.metadata(path, follow: true) else return
  if is_open_to_all(details.mode) {
    file = io.open_to_write(path, create: false)
    file_details.set_metadata(file, mode: details.mode - writable_by_all)
  }
}
