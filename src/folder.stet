// The files in the current folder. Only `io.exists` says that one is absent, since reading a broken
// link fails with `:missing` too.
import io
import ./agreements { Book }
import ./agreements_file
import ./history { Document, History, Kind }
import ./history_file
import ./problem { Problem }
import ./render

pub fn load_agreements() -> Book {
  text = io.read_text("agreements.txt")
  agreements_file.parse(text) catch mistake {
    place = if mistake.line is some(line) { "agreements.txt:{line}" } else { "agreements.txt" }
    fail Problem { message: "{place}: {mistake.message}" }
  }
}

// Waits until no other run is issuing.
pub fn lock() -> io.Lock {
  _ = io.open("agreements.txt")  // A run in the wrong folder should leave nothing there.
  io.make_folders("issued")
  io.lock("issued/")
}

// Fails unless the history agrees with the files in issued/. If a file had no record, its number
// would be used again, and if its record had another amount, the difference would be billed.
pub fn load_history() -> History {
  // A run saves the history before it writes files, so in this order a preview needs no lock.
  names = names_in_issued()
  history = read_history()
  for name in names {
    if is_unrecorded(name, history) {
      fail Problem {
        message: "issued/{name} isn't in history.json, so restore the latest copy of that file",
      }
    }
  }

  for document in history.documents { check_matches_file(document) }
  history
}

// A document may have no file, since a run can be cut off before it has written them all.
fn check_matches_file(document: Document) {
  name = file_name(document)
  if not io.exists("issued/{name}") { return }
  if io.read("issued/{name}") != render.document(document).bytes {
    fail Problem {
      message: "issued/{name} doesn't match history.json, so restore whichever has been changed",
    }
  }
}

fn read_history() -> History {
  if not io.exists("history.json") { return History.new() }
  history_file.decode(io.read("history.json"))
}

fn is_unrecorded(name: Str, history: History) -> Bool {
  (prefix, some(rest)) = name.cut('-') else return false
  kind = Kind.all.first_where(each => each.prefix == prefix) else return false
  digits = rest.strip_suffix(".txt") else return false
  digits.to_int() is some(number) and number >= history.next_number(kind)
}

// Documents are issued at the moment when this save takes effect, all together.
pub fn save_history(history: History) { io.save("history.json", history_file.encode(history)) }

pub fn file_name(document: Document) -> Text { "{document.label()}.txt" }

fn names_in_issued() -> List<Text> {
  if io.exists("issued") { io.list_names("issued") } else { [] }
}

// Returns the names of those of the documents' files that aren't in issued/.
pub fn missing_files(documents: [Document]) -> List<Text> {
  present = Set.of(names_in_issued())
  documents.map(file_name).filter(name => not present.has(name))
}

// Writes a file for each document that has none. That also finishes the work of a run that was cut
// off. It never replaces a file.
pub fn write_missing_documents(history: History) {
  claim never uses files except [files.read, io.sync_parent, io.save_new]
  claim before io.save_new(_, _, _) { io.sync_parent returned _ }

  missing = Set.of(missing_files(history.documents))
  if missing.is_empty() { return }

  // A run that was cut off may have saved the history without syncing it, and a document's file
  // mustn't outlast its record in a power cut.
  io.sync_parent("history.json")
  for document in history.documents {
    name = file_name(document)
    if missing.has(name) { io.save_new("issued/{name}", render.document(document)) }
  }
}
