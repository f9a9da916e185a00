// Adds up documents' lines for each tax and rate.
import time { Date }
import ./history { Document }
import ./taxes { Amounts, Part, TaxRate }

// `rate` is none for the untaxed lines.
pub data Row { rate: TaxRate?, amounts: Amounts }

// What the rows show for one rate, in cents.
pub spec fn shown(rows: [Row], rate: TaxRate?, part: Part) -> Int {
  rows.sum(row => if row.rate == rate { row.amounts.cents(part) } else { 0 })
}

// As on its lines, a credit note's amounts aren't negative.
pub fn of_document(document: Document) -> List<Row> {
  merge(document.lines.map(line => Row { rate: line.rate(), amounts: line.amounts() }))
}

// Invoices minus credit notes. A rate whose lines cancel out still has its row.
pub fn for_return(documents: [Document], from: Date, to: Date) -> List<Row> {
  var rows = List<Row>()
  for document in documents {
    if not is_dated_in(document, from, to) { continue }
    for row in of_document(document) {
      rows.push(Row { rate: row.rate, amounts: document.kind.signed(row.amounts) })
    }
  }

  merge(rows)
}

pub fn is_dated_in(document: Document, from: Date, to: Date) -> Bool { from <= document.date <= to }

// Returns one row for each rate. They're in order of name and then percentage, with untaxed last.
fn merge(rows: [Row]) -> List<Row> {
  claim every rate: TaxRate? {
    every part: Part { shown(result, rate, part) == shown(rows, rate, part) }
  }

  var totals = Map<TaxRate?, Amounts>()
  for row in rows { totals.get_or_insert(row.rate, Amounts {}).add(row.amounts) }

  totals.entry_list()
    .map(entry => Row { rate: entry.key, amounts: entry.value })
    .sorted_by(row => (row.rate is none, row.rate?.name else "", row.rate?.percent else 0))
}
