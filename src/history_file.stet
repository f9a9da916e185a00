// The history as it's saved: JSON, so that an accountant's tools can read it too.
import json { Json }
import ./history { Document, History }
import ./problem { Problem }

data Saved { documents: List<Document> }
Saved is Json { is_saved = true }

pub fn encode(history: History) -> Text {
  json.pretty(json.encode(Saved { documents: history.documents })) + "\n"
}

pub fn decode(bytes: [u8]) -> History {
  saved = json.decode_saved<Saved>(bytes) catch e { fail damaged("{e}") }
  var history = History.new()
  for document in take saved.documents {
    if document.number != history.next_number(document.kind) {
      fail damaged("{document.label()} is out of sequence")
    }

    history.add(document)
  }

  history
}

pub fn damaged(reason: Str) -> Problem {
  Problem { message: "history.json is damaged, so restore it from a backup: {reason}" }
}
