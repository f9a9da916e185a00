// Adds up documents' lines for each tax and rate.
import ./history { Document }
import ./taxes { Amounts, Part, TaxRate }

// `rate` is none for the untaxed lines.
pub data Row { rate: TaxRate?, amounts: Amounts }

// What the rows show for one rate, in cents.
pub spec fn shown(rows: [Row], rate: TaxRate?, part: Part) -> Int {
  rows.sum(row => if row.rate == rate { row.amounts.cents(part) } else { 0 })
}

// As on its lines, a credit note's amounts aren't negative.
pub fn of_document(document: Document) -> List<Row> {
  merge(document.lines.map(line => Row { rate: line.rate(), amounts: line.amounts() }))
}

// Returns one row for each rate. They're in order of name and then percentage, with untaxed last.
fn merge(rows: [Row]) -> List<Row> {
  claim every rate: TaxRate? {
    every part: Part { shown(result, rate, part) == shown(rows, rate, part) }
  }

  var totals = Map<TaxRate?, Amounts>()
  for row in rows { totals.get_or_insert(row.rate, Amounts {}).add(row.amounts) }

  totals.entry_list()
    .map(entry => Row { rate: entry.key, amounts: entry.value })
    .sorted_by(row => (row.rate is none, row.rate?.name else "", row.rate?.percent else 0))
}
