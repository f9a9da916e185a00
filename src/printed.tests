// Reads a document back from its text, as the customer would. It calls none of the program's code.
import time { Date }

// An amount is in cents, and is negative on a credit note. Both `first` and `last` are included.
pub data Item { agreement: Text, first: Date, last: Date, amount: Int, reasons: List<Text> = [] }

pub data Printed { label: Text, date: Date, customer: Text, items: List<Item>, total: Int }

pub fn read_cents(word: Str) -> Int {
  (whole, some(cents)) = word.cut('.') else panic("{word} has no cents")
  if cents.size != 2 { panic("{word} doesn't have two decimal places") }
  "{whole.replace(",", "")}{cents}".to_int() else panic("{word} isn't an amount")
}

pub fn read_date(word: Str) -> Date { Date.parse(word) else panic("{word} isn't a date") }

pub fn read_document(text: Str) -> Printed {
  [heading, parties, body, foot] = text.split_text("\n\n") else panic("it has four paragraphs")
  (sign, label, date) = match heading.words().list() {
    ["Invoice", number, day] if number.starts_with("INV-") => (1, number, day)
    ["Credit", "note", number, day] if number.starts_with("CRN-") => (-1, number, day)
    else => panic("{heading} isn't a heading")
  }

  var items = List<Item>()
  for line in body.lines() {
    if line.strip_prefix("    ") is some(reason) {
      items[items.size - 1].reasons.push(reason)
      continue
    }

    [agreement, first, "to", last, amount] = line.words().list() else panic("{line} isn't an item")
    items.push(Item {
      agreement: agreement.trim_suffix(","),
      first: read_date(first),
      last: read_date(last),
      amount: sign * read_cents(amount),
    })
  }

  Printed {
    label,
    date: read_date(date),
    customer: last_word(parties),
    items,
    total: sign * read_cents(last_word(foot)),
  }
}

fn last_word(text: Str) -> Str { text.words().last() else panic("the text is empty") }
