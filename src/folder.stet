// The files in the current folder. Only `io.exists` says that one is absent, since reading a broken
// link fails with `:missing` too.
import file_changes
import file_details
import io
import ./agreements { Book }
import ./agreements_file
import ./history { Document, History, Kind }
import ./history_file
import ./problem { Problem }
import ./render

pub fn load_agreements() -> Book {
  text = io.read_text("agreements.txt")
  agreements_file.parse(text) catch mistake {
    place = if mistake.line is some(line) { "agreements.txt:{line}" } else { "agreements.txt" }
    fail Problem { message: "{place}: {mistake.message}" }
  }
}

// What a run holds while it issues. The lock only keeps out runs that have the same issued/, and
// that folder can be moved, or the history shared by a link. So a run only writes files in the
// folder that it locked, and only replaces the history that was there when its turn began.
pub type Turn { issued: io.Folder, lock: io.Lock, history: file_changes.Snapshot }

// Waits until no other run is issuing to issued/.
pub fn lock() -> Turn {
  _ = io.open("agreements.txt")  // A run in the wrong folder should leave nothing there.
  io.make_folders("issued")
  issued = io.Folder.open_to_edit("issued")
  held = issued.lock()
  Turn { issued, lock: held, history: file_changes.snapshot("history.json") }
}

// What to do if there's no history. A run may be the first, but a return would look like a nil one.
pub type IfMissing = start_empty | refuse_return

pub fn load_history(if_missing: IfMissing) -> History {
  // A run saves the history before it writes files, so in this order a reader needs no lock.
  names = names_in_issued()
  history = read_history() else match if_missing {
    :start_empty => History.new()
    :refuse_return => fail Problem {
      message: "there's no history.json here, so there's no record to make a return from",
    }
  }

  check_matches_issued(history, names)
  history
}

// Fails unless the history agrees with the files in issued/. If a file had no record, its number
// would be used again, and if its record had another amount, the difference would be billed.
fn check_matches_issued(history: History, names: [Text]) {
  for name in names {
    if is_unrecorded(name, history) {
      fail Problem {
        message: "issued/{name} isn't in history.json, so restore the latest copy of that file",
      }
    }
  }

  for document in history.documents { check_matches_file(document) }
}

// A document may have no file, since a run can be cut off before it has written them all.
fn check_matches_file(document: Document) {
  name = file_name(document)
  if not io.exists("issued/{name}") { return }
  if io.read("issued/{name}") != render.document(document).bytes {
    fail Problem {
      message: "issued/{name} doesn't match history.json, so restore whichever has been changed",
    }
  }
}

fn read_history() -> History? {
  if not io.exists("history.json") { return none }
  history_file.decode(io.read("history.json"))
}

fn is_unrecorded(name: Str, history: History) -> Bool {
  (prefix, some(rest)) = name.cut('-') else return false
  kind = Kind.all.first_where(each => each.prefix == prefix) else return false
  digits = rest.strip_suffix(".txt") else return false
  digits.to_int() is some(number) and number >= history.next_number(kind)
}

// Documents are issued at the moment when this save takes effect, all together.
pub fn save_history(history: History, turn: Turn) {
  claim never uses files except [files.read, file_changes.Snapshot.replace_if_unchanged]

  text = history_file.encode(history)
  check_not_hard_linked()
  check_not_moved(turn.issued)
  turn.history.replace_if_unchanged("history.json", text) catch io.Error { reason: :changed, .. } {
    fail overtaken("history.json was changed")
  }
}

// A save puts a new file at one name. Any other would keep the old history, and reuse its numbers.
fn check_not_hard_linked() {
  if file_details.metadata("history.json", follow: true) is some(file) and file.links > 1 {
    fail Problem {
      message: "history.json has a hard link, which would be left out of date, so nothing was "
        + "issued. Replace that with a symbolic link, or with a copy if it's only a backup.",
    }
  }
}

// The run would otherwise put its files where nobody is looking for them.
fn check_not_moved(issued: io.Folder) {
  if not (io.stat("issued") is some(now) and issued.stat() is some(was) and now.is_same_file(was)) {
    fail overtaken("issued/ was moved or replaced")
  }
}

fn overtaken(what_happened: Str) -> Problem {
  Problem { message: "{what_happened} during this run, so it issued nothing. Run it again." }
}

pub fn file_name(document: Document) -> Text { "{document.label()}.txt" }

fn names_in_issued() -> List<Text> {
  if io.exists("issued") { io.list_names("issued") } else { [] }
}

// Returns the names of those of the documents' files that aren't in issued/.
pub fn missing_files(documents: [Document], turn: Turn) -> List<Text> {
  present = Set.of(turn.issued.list_names())
  documents.map(file_name).filter(name => not present.has(name))
}

// Writes a file for each document that has none. That also finishes the work of a run that was cut
// off. It never replaces a file.
pub fn write_missing_documents(history: History, turn: Turn) {
  claim never uses files except [files.read, io.sync_parent, io.Folder.save_new]
  claim before io.Folder.save_new(_, _, _, _, _) { io.sync_parent returned _ }

  missing = Set.of(missing_files(history.documents, turn))
  if missing.is_empty() { return }

  // A run that was cut off may have saved the history without syncing it, and a document's file
  // mustn't outlast its record in a power cut.
  io.sync_parent("history.json")
  for document in history.documents {
    name = file_name(document)
    if missing.has(name) { turn.issued.save_new(name, render.document(document)) }
  }
}
