// The folder that a comparison is kept in.
import file_changes { Snapshot }
import file_details
import io
import json
import markup
import ./comparison { Comparison }
import ./rules

pub data Unusable { message: LogLine }

// Why a window leaves its folder alone.
pub table Conflict | message: LogLine {
  other_window     | "that folder is now open in another window"
  other_comparison | "bids.json has changed since this window last read or saved it"
}

pub Conflict is Shown {
  fn text(self) -> LogLine { @message }
}

// This window's hold on its folder. It isn't part of the App, which a panic takes back to before a
// save.
pub shared port Window = Hold { has_locked, keep_lock, owns, add_version, keep_only }

// `versions` are what bids.json held when it was last read or saved, and what each failed save
// since then tried to write. A save can fail after it has replaced the file.
pub type Hold { lock: io.Lock, versions: List<List<u8>> = [] }

fn Hold.has_locked(self, folder: io.Stat) -> Bool fails io.Error {
  locked = file_details.metadata_of(@lock.file)
  locked.device == folder.device and locked.inode == folder.inode
}

fn Hold.keep_lock(edit self, take lock: io.Lock) { @lock = lock }
fn Hold.owns(self, bytes: [u8]) -> Bool { @versions.any(version => version == bytes) }
fn Hold.add_version(edit self, bytes: [u8]) { @versions.push_unique(copy bytes) }
fn Hold.keep_only(edit self, bytes: [u8]) { @versions = [copy bytes] }

// Keeps other runs out until the result is dropped, since each would save over the other's work.
pub fn claim_folder(folder: Path) -> Hold {
  {
    io.make_folders(folder)
    Hold { lock: io.lock("{folder}/", 0s) }
  } catch e {
    if e.reason is :busy {
      fail Unusable { message: "that comparison is open in another window" }
    }

    fail Unusable { message: "can't use the folder: {e}" }
  }
}

// Returns none if nothing has been saved yet.
pub fn load(folder: Path) -> Comparison? {
  // A file that can't be read is never taken for a missing one, which would be saved over.
  claim if succeeds and result is none { io.read failed io.Error { reason: :missing, .. } }

  claim if succeeds and result is some(loaded) { rules.has_distinct_names(loaded) }

  bytes = io.read("{folder}/bids.json") catch e {
    if e.reason is :missing { return none }
    fail Unusable { message: "can't read the comparison: {e}" }
  }

  bids = json.decode_saved<Comparison>(bytes) catch e {
    fail Unusable { message: "bids.json doesn't hold a valid comparison: {e}" }
  }

  bids.check_names() catch e {
    fail Unusable { message: "bids.json doesn't hold a valid comparison: {e.name} is listed twice" }
  }

  Window.keep_only(bytes)
  bids
}

pub fn contents(bids: Comparison) -> Text { json.encode(bids) + "\n" }

// Fails unless this window may write in the folder that has this name now, which needn't be the one
// that it opened. Returns bids.json as it found it.
fn check_folder(folder: Path) -> Snapshot {
  claim if succeeds {
    last file_changes.snapshot returned seen and seen.bytes == result.bytes
  }

  claim if succeeds and result.bytes is some(bytes) {
    last Window.owns(asked) returned true and asked == bytes
  }

  // The file comes first, so that a retry doesn't lock another window out of its own comparison.
  seen = file_changes.snapshot("{folder}/bids.json")
  if seen.bytes is some(bytes) and not Window.owns(bytes) { fail Conflict.other_comparison }
  if io.stat(folder) is some(found) and Window.has_locked(found) { return seen }
  lock = io.lock("{folder}/", 0s) catch io.Error { reason: :busy, .. } {
    fail Conflict.other_window
  }

  Window.keep_lock(lock)
  seen
}

pub fn save(folder: Path, bids: Comparison) {
  claim before Snapshot.replace_if_unchanged(replaced, _, written, _) {
    last check_folder returned seen
      and seen.bytes == replaced.bytes
      and written == contents(bids).bytes
  }

  claim if succeeds { Snapshot.replace_if_unchanged returned _ }
  claim never uses files except [check_folder, Snapshot.replace_if_unchanged]

  seen = check_folder(folder)
  written = contents(bids)
  Window.add_version(written)
  seen.replace_if_unchanged("{folder}/bids.json", written)
  Window.keep_only(written)
}

// Returns the name of the file, to show.
pub fn save_export(folder: Path, page: Html) -> Text {
  claim before io.save(_, written, _) { check_folder returned _ and written == page.text().bytes }
  claim if succeeds { io.save returned _ }

  _ = check_folder(folder)
  path: Path = "{folder}/comparison.html"
  io.save(path, page.text())
  path.display()
}
