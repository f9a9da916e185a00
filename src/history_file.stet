// The history as it's saved: JSON, so that an accountant's tools can read it too.
import crc
import json { Json }
import ./history { Document, History }
import ./problem { Problem }

// A history that an earlier version saved has no checksum, until a run adds a document to it.
data Saved { checksum: u32? = none, documents: List<Document> }
Saved is Json { is_saved = true }

pub fn encode(history: History) -> Text {
  claim any saved: Saved {
    json.means_as_saved(result, saved) and saved.documents == history.documents
  }

  var saved = Saved { documents: history.documents }
  saved.checksum = checksum_of(saved)
  json.pretty(json.encode(saved)) + "\n"
}

pub fn decode(bytes: [u8]) -> History {
  claim every saved: Saved {
    if succeeds and is_utf8(bytes) and json.means_as_saved(bytes, saved) {
      result.documents == saved.documents
    }
  }

  var saved = json.decode_saved<Saved>(bytes) catch e { fail damaged("{e}") }
  if saved.checksum.take() is some(checksum) and checksum != checksum_of(saved) {
    fail damaged("its checksum is wrong")
  }

  var history = History.new()
  spec documents = saved.documents
  for at, document in take saved.documents {
    invariant history.documents == documents[..at]

    if document.number != history.next_number(document.kind) {
      fail damaged("{document.label()} is out of sequence")
    }

    history.add(document)
  }

  history
}

// A run starts from just the documents that the last one saved.
pub proof fn reads_back(history: History) {
  claim if encode(history) returns text and decode(text) returns loaded {
    loaded.documents == history.documents
  }
}

// This shows damage to a document whose file is missing too. It covers the values and not the
// file's bytes, so a tool may change the spacing or the line endings.
fn checksum_of(saved: Saved) -> u32 {
  proved require saved.checksum is none

  crc.crc32(0, json.encode(saved))
}

pub fn damaged(reason: Str) -> Problem {
  Problem { message: "history.json is damaged, so restore it from a backup: {reason}" }
}
