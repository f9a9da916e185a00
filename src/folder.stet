// The files in the current folder.
import io
import ./agreements { Book }
import ./agreements_file
import ./problem { Problem }

pub fn load_agreements() -> Book {
  text = io.read_text("agreements.txt")
  agreements_file.parse(text) catch mistake {
    place = if mistake.line is some(line) { "agreements.txt:{line}" } else { "agreements.txt" }
    fail Problem { message: "{place}: {mistake.message}" }
  }
}
