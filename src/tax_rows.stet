// Adds up documents' lines for each tax and rate.
import time { Date }
import ./history { Document }
import ./taxes { Amounts, Part, TaxRate }

// `rate` is none for the untaxed lines.
pub data Row { rate: TaxRate?, amounts: Amounts }

// What the rows show for one rate, in cents.
pub spec fn shown(rows: [Row], rate: TaxRate?, part: Part) -> Int {
  rows.sum(row => if row.rate == rate { row.amounts.cents(part) } else { 0 })
}

// What a document's lines have under one rate, in cents.
pub spec fn on_lines(document: Document, rate: TaxRate?, part: Part) -> Int {
  document.lines.sum(line => if line.rate() == rate { line.amounts().cents(part) } else { 0 })
}

// Invoices minus credit notes under one rate, in cents. Both `from` and `to` are included.
pub spec fn issued(documents: [Document], from: Date, to: Date, rate: TaxRate?, part: Part) -> Int {
  documents.sum(document => {
    if document.date < from or to < document.date { return 0 }
    cents = on_lines(document, rate, part)
    if document.kind is :invoice { cents } else { -cents }
  })
}

// As on its lines, a credit note's amounts aren't negative.
pub fn of_document(document: Document) -> List<Row> {
  claim every rate: TaxRate? { result.count(row => row.rate == rate) <= 1 }
  claim every rate: TaxRate? {
    every part: Part { shown(result, rate, part) == on_lines(document, rate, part) }
  }

  merge(document.lines.map(line => Row { rate: line.rate(), amounts: line.amounts() }))
}

// Invoices minus credit notes. A rate whose lines cancel out still has its row.
pub fn for_return(documents: [Document], from: Date, to: Date) -> List<Row> {
  claim every rate: TaxRate? { result.count(row => row.rate == rate) <= 1 }
  claim every rate: TaxRate? {
    every part: Part {
      shown(result, rate, part) == issued(documents, from, to, rate, part)
    }
  }

  var rows = List<Row>()
  for at, document in documents {
    invariant every rate: TaxRate? {
      every part: Part {
        shown(rows, rate, part) == issued(documents[..at], from, to, rate, part)
      }
    }

    if is_dated_in(document, from, to) { rows.append(signed_rows(document)) }
  }

  merge(rows)
}

// The harm to rule out: a document that's in two returns, or that falls between them.
pub proof fn returns_add_up(documents: [Document], from: Date, end: Date, next: Date, to: Date) {
  require from <= end, next.day_number() == end.day_number() + 1, next <= to
  claim if for_return(documents, from, end) returns earlier
      and for_return(documents, next, to) returns later
      and for_return(documents, from, to) returns whole {
    every rate: TaxRate? {
      every part: Part {
        shown(earlier, rate, part) + shown(later, rate, part) == shown(whole, rate, part)
      }
    }
  }
}

fn signed_rows(document: Document) -> List<Row> {
  claim every rate: TaxRate? {
    every part: Part {
      cents = on_lines(document, rate, part)
      shown(result, rate, part) == if document.kind is :invoice { cents } else { -cents }
    }
  }

  of_document(document).map(row => Row { ..row, amounts: document.kind.signed(row.amounts) })
}

pub fn is_dated_in(document: Document, from: Date, to: Date) -> Bool { from <= document.date <= to }

// Returns one row for each rate. They're in order of name and then percentage, with untaxed last.
fn merge(rows: [Row]) -> List<Row> {
  claim every rate: TaxRate? { result.count(row => row.rate == rate) <= 1 }
  claim every rate: TaxRate? {
    every part: Part { shown(result, rate, part) == shown(rows, rate, part) }
  }

  var totals = Map<TaxRate?, Amounts>()
  for row in rows { totals.get_or_insert(row.rate, Amounts {}).add(row.amounts) }

  totals.entry_list()
    .map(entry => Row { rate: entry.key, amounts: entry.value })
    .sorted_by(row => (row.rate is none, row.rate?.name else "", row.rate?.percent else 0))
}
