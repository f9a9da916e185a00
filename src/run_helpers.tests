// What the tests of whole runs share. Those tests run the real main on a simulated machine.
import server/scenarios { CommandResult, read_file }
import ./main

pub fn with_agreements(text: Str, scene: fn()) {
  scenarios.run(main.main, autostart: false, files: [("agreements.txt", text)], scene)
}

pub fn refused(message: Str) -> CommandResult {
  CommandResult { exit_code: 1, stderr: "invoices: {message}\n" }
}

pub fn contents(path: Str) -> Text { read_file(path) else panic("{path} is missing") }

// Returns the history as the program saved it before it had checksums.
pub fn without_checksum(history: Str) -> Text {
  history.lines().filter(line => not line.contains(`"checksum"`)).join("\n")
}

// A preview shows each document with a rule below it, and then a summary.
pub fn previewed(output: Str) -> List<Text> {
  parts = output.split_text("-".repeat(72) + "\n")
  parts[..parts.size - 1].map(part => copy part)
}

// Returns a file with one agreement, which has these lines from line 5 on.
pub fn one_agreement(lines: Str) -> Text {
  "firm Northwind\ncurrency EUR\ncustomer a A Ltd\n  agreement web monthly\n    {lines}\n"
}
