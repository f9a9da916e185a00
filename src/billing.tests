import ./agreements_file
import ./helpers { date }

const acme = "customer acme Acme\nagreement web monthly\n2026-04-01 start Basic at 30\n"
const bo = "customer bo Bo\nagreement web yearly\n2026-05-05 start Basic at 365\n"

// Makes a run, and describes each line that it issues.
fn History.run(edit self, customers: Str, today: Str) -> List<Text> {
  book = agreements_file.parse("firm Northwind\ncurrency EUR\n{customers}")
  before = @documents.size
  catch_up(edit self, book, date(today))
  @documents[before..].flat_map(document => document.lines.map(line => {
    tax = line.tax.map(tax => " + {tax.amount} {explain.tax_rate(tax.rate)}") else ""
    "{document.label()} {document.recipient.name} {line.period.from} {line.amount}{tax}"
  }))
}

test "each customer gets one invoice for their missing periods, and a rerun issues nothing" {
  var history = History.new()
  expect history.run(acme + bo, "2026-05-05") == [
    "INV-000001 Acme 2026-04-01 30.00",
    "INV-000001 Acme 2026-05-01 30.00",
    "INV-000002 Bo 2026-05-05 365.00",
  ]
  expect history.run(acme + bo, "2026-05-05") == []
  expect history.run(acme + bo, "2026-06-01") == ["INV-000003 Acme 2026-06-01 30.00"]
}

test "a backdated cancellation is credited, and taking it back is invoiced again" {
  var history = History.new()
  _ = history.run(acme, "2026-05-01")
  expect history.run("{acme}2026-04-21 cancel", "2026-06-01")
    == ["CRN-000001 Acme 2026-04-01 10.00", "CRN-000001 Acme 2026-05-01 30.00"]
  expect history.run(acme, "2026-06-01") == [
    "INV-000002 Acme 2026-04-01 10.00",
    "INV-000002 Acme 2026-05-01 30.00",
    "INV-000002 Acme 2026-06-01 30.00",
  ]
}

test "two corrections that cancel out are both issued" {
  var history = History.new()
  _ = history.run(acme, "2026-05-01")
  changes = "2026-04-01 change Lite at 25\n2026-05-01 change Pro at 35"
  expect history.run(acme + changes, "2026-05-01")
    == ["CRN-000001 Acme 2026-04-01 5.00", "INV-000002 Acme 2026-05-01 5.00"]
}

test "a new billing day credits the old periods, and invoices the new ones" {
  var history = History.new()
  _ = history.run(acme, "2026-04-01")
  expect history.run(acme.replace("monthly", "monthly renewing 2026-04-15"), "2026-04-01")
    == ["INV-000002 Acme 2026-03-15 13.55", "CRN-000001 Acme 2026-04-01 30.00"]
}

test "a customer who's gone is credited under their last name" {
  var history = History.new()
  _ = history.run(acme, "2026-04-01")
  expect history.run("", "2026-04-02") == ["CRN-000001 Acme 2026-04-01 30.00"]
}

const vat = "taxed VAT\ntax VAT\n2026-01-01 rate 20\n"

test "registering for a tax leaves the past alone" {
  var history = History.new()
  _ = history.run(acme, "2026-04-01")
  expect history.run(vat.replace("01-01", "04-02") + acme, "2026-05-01")
    == ["INV-000002 Acme 2026-05-01 30.00 + 6.00 VAT at 20%"]
}

test "a correction's tax is the gap in the period's, and not the rate on the correction" {
  var history = History.new()
  expect history.run(vat + acme.replace("30", "10.02"), "2026-04-01")
    == ["INV-000001 Acme 2026-04-01 10.02 + 2.00 VAT at 20%"]
  expect history.run(vat + acme.replace("30", "10.04"), "2026-04-01")
    == ["INV-000002 Acme 2026-04-01 0.02 + 0.01 VAT at 20%"]
  expect history.run(vat + acme.replace("30", "10.07"), "2026-04-01")
    == ["INV-000003 Acme 2026-04-01 0.03 + 0.00 VAT at 20%"]
  expect history.run("", "2026-04-01") == ["CRN-000001 Acme 2026-04-01 10.07 + 2.01 VAT at 20%"]
}

test "a period whose tax changes is credited with the old one, and invoiced afresh" {
  versions: List<(Text, Text)> = [
    ("", ""),
    (vat, " + 4.00 VAT at 20%"),
    (vat.replace("VAT", "GST"), " + 4.00 GST at 20%"),
    (vat.replace("rate 20", "rate 0"), " + 0.00 VAT at 0%"),
    (vat.replace("rate 20", "rate 20.0"), " + 4.00 VAT at 20%"),
  ]
  (was, now) = (versions[each(0..5)], versions[each(0..5)])
  cancelled = "{acme}2026-04-21 cancel"
  var history = History.new()
  for version in [acme, cancelled] { _ = history.run(was.0 + version, "2026-04-01") }
  lines = history.run(now.0 + cancelled, "2026-04-01")
  if was.1 == now.1 {
    expect lines == []
  } else {
    expect lines
      == ["INV-000002 Acme 2026-04-01 20.00{now.1}", "CRN-000002 Acme 2026-04-01 20.00{was.1}"]
  }

  expect history.run(now.0 + cancelled, "2026-04-01") == []
}

test "a period that changes its tax and now costs nothing is only credited" {
  var history = History.new()
  _ = history.run(vat + acme, "2026-04-01")
  expect history.run("{acme}2026-04-01 cancel", "2026-04-01")
    == ["CRN-000001 Acme 2026-04-01 30.00 + 6.00 VAT at 20%"]
}

test "a new agreement changes a customer's tax from some day on, and leaves the days before alone" {
  both_taxes = "{vat}tax Export\n2026-01-01 rate 0\n"
  moved = """
    2026-05-11 cancel
    agreement web-abroad monthly renewing 2026-04-01
    taxed Export
    2026-05-11 start Basic at 30
    """
  var history = History.new()
  _ = history.run(both_taxes + acme, "2026-05-01")
  expect history.run(both_taxes + acme + moved, "2026-06-01") == [
    "CRN-000001 Acme 2026-05-01 20.32 + 4.06 VAT at 20%",
    "INV-000002 Acme 2026-05-01 20.32 + 0.00 Export at 0%",
    "INV-000002 Acme 2026-06-01 30.00 + 0.00 Export at 0%",
  ]
}
