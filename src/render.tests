import ./agreements { Percent, Price }
import ./agreements_file
import ./billing
import ./calendar { Period }
import ./helpers { date }
import ./history { History, Line, LineTax }
import ./taxes { TaxRate }

const acme = """
  firm Northwind
  address 1 Quay Street
  currency EUR
  customer acme Acme Ltd
  address Leeds
  agreement web monthly renewing 2026-01-01
  2026-03-31 start Basic at 3100
  """

// Makes a run with each version of the agreements, and shows every document.
fn documents_after(versions: [Text], today: Str) -> List<Text> {
  var issued = History.new()
  for version in versions {
    billing.catch_up(edit issued, agreements_file.parse(version), date(today))
  }

  issued.documents.map(document)
}

fn last_document(versions: [Text], today: Str) -> Text {
  documents_after(versions, today).last() else panic("nothing was issued")
}

test "an invoice explains a partial period and a whole one" {
  expect last_document([acme], "2026-04-02") == """
    Invoice INV-000001                                            2026-04-02

    From: Northwind
          1 Quay Street
    To:   Acme Ltd
          Leeds
    Ref:  acme

    web, 2026-03-01 to 2026-03-31                                     100.00
        Not started, for 30 of 31 days (2026-03-01 to 2026-03-30)
        Basic at 3,100.00, for 1 of 31 days (2026-03-31)
        By the day, the period costs 100.00
    web, 2026-04-01 to 2026-04-30                                   3,100.00
        Basic at 3,100.00, for the whole period

    Total due                                                   EUR 3,200.00

    """
}

test "a credit note names the documents that it corrects" {
  versions: List<Text> = [acme, "{acme}\n2026-04-16 pause", "{acme}\n2026-04-01 cancel"]
  text = last_document(versions, "2026-04-20")
  expect text.starts_with("Credit note CRN-000002 ")
  expect text.ends_with("""
    web, 2026-04-01 to 2026-04-30                                   1,550.00
        Cancelled, for the whole period
        Already invoiced 3,100.00 on INV-000001
        Already credited 1,550.00 on CRN-000001

    Total credited                                              EUR 1,550.00

    """)
}

test "a period that no longer exists is explained" {
  expect last_document([acme, acme.replace("2026-03-31", "2026-04-01")], "2026-04-02").contains("""
    web, 2026-03-01 to 2026-03-31                                     100.00
        No such period is due under the current agreements, so it costs 0.00
        Already invoiced 100.00 on INV-000001
    """)
}

fn taxed(name: Str, percent: Percent, amount: Price) -> LineTax? {
  LineTax { rate: TaxRate { name, percent }, amount }
}

// Shows a document that has a line for 10.03 with each of these taxes.
fn document_with(kind: Kind, line_taxes: [LineTax?]) -> Text {
  period = Period { from: date("2026-04-01"), until: date("2026-05-01") }
  document(Document {
    kind,
    number: 1,
    date: period.from,
    currency: "EUR",
    firm: Party { name: "Northwind" },
    customer: "acme",
    recipient: Party { name: "Acme Ltd" },
    lines: line_taxes.map(tax => {
      Line { agreement: "web", period, amount: 10.03, reasons: ["A reason"], tax }
    }),
  })
}

test "a line that's taxed, even at 0%, says so last, and its document gains rows" {
  expect document_with(:credit_note, [taxed("Export", 0, 0)]).ends_with("""
    web, 2026-04-01 to 2026-04-30                                      10.03
        A reason
        Export at 0%: 0.00

    Subtotal                                                           10.03
    Export at 0% on 10.03                                               0.00
    Total credited                                                 EUR 10.03

    """)
}

test "rows go by character code and then by rate, and add up their lines' tax" {
  line_taxes = [
    none,
    taxed("eco", 0.125, 0.01),
    taxed("VAT", 100, 10.03),
    taxed("VAT", 20, 2.01),
    taxed("VAT", 5.5, 0.55),
    taxed("VAT", 20, 2.01),
  ]
  expect document_with(:invoice, line_taxes).ends_with("""

    Subtotal                                                           60.18
    VAT at 5.5% on 10.03                                                0.55
    VAT at 20% on 20.06                                                 4.02
    VAT at 100% on 10.03                                               10.03
    eco at 0.125% on 10.03                                              0.01
    No tax on 10.03                                                     0.00
    Total due                                                      EUR 74.79

    """)
}

test "both lines for a change of tax say why" {
  with_tax = acme.replace("2026-03-31 start", "taxed VAT\n2026-03-31 start")
  versions: List<Text> = [acme, "{with_tax}\ntax VAT\n2026-04-01 rate 20"]
  expect last_document(versions, "2026-04-02").ends_with("""
    web, 2026-04-01 to 2026-04-30                                   3,100.00
        Its tax has changed from none to VAT at 20%
        So all that stands billed for it is credited
        Already invoiced 3,100.00 on INV-000001

    Total credited                                              EUR 3,100.00

    """)
  expect documents_after(versions, "2026-04-02")[1].contains("""
    web, 2026-04-01 to 2026-04-30                                   3,100.00
        Basic at 3,100.00, for the whole period
        Its tax has changed from none to VAT at 20%
        So it's credited, and invoiced afresh
        VAT at 20%: 620.00

    Subtotal
    """)
}
