// The folder that a comparison is kept in.
import io
import json
import markup
import ./comparison { Comparison }
import ./rules

pub data Unusable { message: LogLine }

// Keeps other runs out until the result is dropped, since each would save over the other's work.
pub fn claim_folder(folder: Path) -> io.Lock {
  {
    io.make_folders(folder)
    io.lock("{folder}/", 0s)
  } catch e {
    if e.reason is :busy {
      fail Unusable { message: "that comparison is open in another window" }
    }

    fail Unusable { message: "can't use the folder: {e}" }
  }
}

// Returns none if nothing has been saved yet.
pub fn load(folder: Path) -> Comparison? {
  // A file that can't be read is never taken for a missing one, which would be saved over.
  claim if succeeds and result is none { io.read failed io.Error { reason: :missing, .. } }

  claim if succeeds and result is some(loaded) { rules.has_distinct_names(loaded) }

  bytes = io.read("{folder}/bids.json") catch e {
    if e.reason is :missing { return none }
    fail Unusable { message: "can't read the comparison: {e}" }
  }

  bids = json.decode_saved<Comparison>(bytes) catch e {
    fail Unusable { message: "bids.json doesn't hold a valid comparison: {e}" }
  }

  bids.check_names() catch e {
    fail Unusable { message: "bids.json doesn't hold a valid comparison: {e.name} is listed twice" }
  }

  bids
}

pub fn contents(bids: Comparison) -> Text { json.encode(bids) + "\n" }

pub fn save(folder: Path, bids: Comparison) {
  claim before io.save(_, written, _) { written == contents(bids).bytes }
  claim if succeeds { io.save returned _ }

  io.save("{folder}/bids.json", contents(bids))
}

// Returns the name of the file, to show.
pub fn save_export(folder: Path, page: Html) -> Text {
  claim before io.save(_, written, _) { written == page.text().bytes }
  claim if succeeds { io.save returned _ }

  path: Path = "{folder}/comparison.html"
  io.save(path, page.text())
  path.display()
}
