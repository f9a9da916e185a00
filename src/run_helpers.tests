// What the tests of whole runs share. Those tests run the real main on a simulated machine.
import server/scenarios { CommandResult, read_file }
import ./main

pub fn with_agreements(text: Str, scene: fn()) {
  scenarios.run(main.main, autostart: false, files: [("agreements.txt", text)], scene)
}

pub fn refused(message: Str) -> CommandResult {
  CommandResult { exit_code: 1, stderr: "invoices: {message}\n" }
}

pub fn contents(path: Str) -> Text { read_file(path) else panic("{path} is missing") }

// A preview shows each document with a rule below it, and then a summary.
pub fn previewed(output: Str) -> List<Text> {
  parts = output.split_text("-".repeat(72) + "\n")
  parts[..parts.size - 1].map(part => copy part)
}

// Returns a file with one agreement, which has these lines from line 5 on.
pub fn one_agreement(lines: Str) -> Text {
  "firm Northwind\ncurrency EUR\ncustomer a A Ltd\n  agreement web monthly\n    {lines}\n"
}

// Each of its agreements starts in 2020, and there's no tax.
pub const two_customers = """
  firm Northwind
  currency EUR
  customer bo Bo Bakery
    agreement domain yearly
      2020-05-05 start Domain at 12
  customer acme Acme Ltd
    agreement web monthly
      2020-04-01 start Basic at 30

  """

// Each of its agreements starts in 2026.
pub const taxed_customers = """
  firm Northwind
    taxed VAT
  currency EUR
  tax VAT
    2026-02-01 rate 21
    2020-01-01 rate 20
  tax Export
    2020-01-01 rate 0
  customer a A Ltd
    agreement web monthly
      2026-01-05 start Basic at 10.03
  customer b B Inc
    taxed Export
    agreement web monthly
      2026-02-05 start Basic at 50.00
    agreement desk quarterly
      2026-01-10 start Desk at 200.00

  """

pub const whole_return = "tax --from 0001-01-01 --to 9999-12-31"
