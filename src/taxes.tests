import ./agreements { max_price }
import ./helpers { date }

fn vat(percent: Percent) -> TaxRate { TaxRate { name: "VAT", percent } }

test "a day has the latest rate that has begun, in whatever order they're listed" {
  changes: List<RateChange> = [
    RateChange { date: date("2026-01-01"), percent: 20 },
    RateChange { date: date("9998-12-31"), percent: 0 },
    RateChange { date: date("2026-02-01"), percent: 21 },
  ]
  tax = Tax { name: "VAT", changes: each(changes, changes.reversed()) }
  expect find_rate(tax, date("2025-12-31")) is none
  expect find_rate(tax, date(each("2026-01-01", "2026-01-31"))) == vat(20)
  expect find_rate(tax, date(each("2026-02-01", "9998-12-30"))) == vat(21)
  expect find_rate(tax, date("9998-12-31")) == vat(0)
}

test "half a cent of tax goes up" {
  expect tax_for(9, vat(5.5)) == 0.50
  expect tax_for(0.01, vat(50)) == 0.01
  expect tax_for(0.01, vat(49.999)) == 0
  expect tax_for(9, none) == 0
}

test "the highest rate on the highest price doesn't overflow" {
  expect tax_for(max_price, vat(100)) == max_price
}
