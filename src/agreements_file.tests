import ./agreements { Agreement, Change }
import ./calendar { Schedule }
import ./helpers { date }

const heading = "firm Northwind\ncurrency EUR\ncustomer acme Acme Ltd\nagreement web monthly\n"

const sample = """
  # Kept by Jo.
  firm Northwind Hosting
    address 1 Quay Street
  currency EUR

  customer acme Acme   Ltd
    #since 2026
    address Suite #4
    address Leeds
    agreement web quarterly renewing 2026-01-01  # calendar quarters
      2026-02-10 start Support at home at 99.5
      2026-05-01 cancel
  """

test "every kind of line is read" {
  // Some editors add a byte-order mark, and end lines with CR LF.
  book = parse(each(sample, "\u{feff}{sample.replace("\n", "\r\n")}"))
  expect book.firm == Party { name: "Northwind Hosting", address: ["1 Quay Street"] }
  expect book.currency == "EUR"
  expect book.customers["acme"] == Party { name: "Acme Ltd", address: ["Suite #4", "Leeds"] }
  expect book.agreements == [
    Agreement {
      customer: "acme",
      id: "web",
      schedule: Schedule { frequency: :quarterly, anchor: date("2026-01-01") },
      changes: [
        Change {
          date: date("2026-02-10"),
          status: :active(Plan { name: "Support at home", price: 99.50 }),
        },
        Change { date: date("2026-05-01"), status: :cancelled },
      ],
    },
  ]
}

test "events are taken in order of date, and a change during a pause waits for its end" {
  agreement = parse(
    heading + """
      2026-04-01 resume
      2026-01-31 start Basic at 10
      2026-03-01 change Pro at 20
      2026-02-01 pause
      """
  ).agreements[0]
  expect agreement.schedule.anchor == date("2026-01-31")
  expect agreement.changes[1..] == [
    Change { date: date("2026-02-01"), status: :paused },
    Change { date: date("2026-04-01"), status: :active(Plan { name: "Pro", price: 20 }) },
  ]
}

fn mistake_in(text: Str) -> Text {
  _ = parse(text) catch e { return "{e.line else 0}: {e.message}" }
  "no mistake"
}

// Puts these lines, from line 6 on, under an agreement that has started.
fn mistake_after_start(lines: Str) -> Text {
  mistake_in("{heading}2026-01-01 start Basic at 10\n{lines}")
}

test "a price that could be misread is refused" {
  price = each("-1", "1,200", "1.200", "1e3", "1.2.3", ".", "€5", "1000000000")
  expect mistake_after_start("2026-02-01 change Pro at {price}")
    == "6: {price} isn't a price from 0.00 to 999999999.99"
  expect mistake_after_start("2026-02-01 change {each("Pro at 1 200", "Pro 5", "at 5")}")
    == "6: expected a plan and its price, such as `Basic hosting at 100.00`"
}

table PlanWord | spelling: Str | may_follow_at: Bool {
  at           | "at"          | true
  capital_at   | "At"          | true
  ends_in_at   | "flat"        | true
  remark       | "#was"        | true
  numbered     | "#4"          | true
  dotted       | ".net"        | true
  other_digit  | "٣"           | true
  price        | "25.00"       | false
  zero         | "0"           | false
  bare_cents   | ".50"         | false
  listed_price | "50.00,"      | false
  hours        | "9am"         | false
  day          | "2026-03-01"  | false
}

// A word that's none is `at`, so that it comes up often.
type PlanWords = List<PlanWord?> where 1 <= it.size <= 6

test "a plan is read whole with its one price, or else its line is refused" (drawn: PlanWords) {
  words = drawn.map(word => word else :at)
  name = words.map(word => word.spelling).join(each(" ", "\t", "\u{a0} "))
  var is_clear = true
  for i in 1..words.size {
    if words[i - 1] is :at and not words[i].may_follow_at { is_clear = false }
  }

  above = each("2026-02-01 pause\n2026-01-01 start", "2026-01-01 start Old at 1\n2026-02-01 change")
  text = "{heading}{above} {name} at 30.00{each("", " # was at 25.00")}\n2026-03-01 cancel"
  if is_clear {
    plan = Plan { name: words.map(word => word.spelling).join(" "), price: 30 }
    expect parse(text).agreements[0].changes.any(change => change.status == :active(plan))
  } else {
    expect mistake_in(text).starts_with("6: a plan's name can't have `at ")
  }
}

test "events that contradict each other are refused" {
  expect mistake_after_start("2025-12-31 cancel") == "6: the agreement hasn't started by 2025-12-31"
  expect mistake_after_start("2026-02-01 resume") == "6: by 2026-02-01, the agreement isn't paused"
  expect mistake_after_start("2026-02-01 pause\n2026-03-01 pause")
    == "7: by 2026-03-01, the agreement is already paused"
  expect mistake_after_start("2026-02-01 start Pro at 5")
    == "6: by 2026-02-01, the agreement has already started"
  expect mistake_after_start("2026-03-01 change Pro at 5\n2026-02-01 cancel")
    == "6: by 2026-03-01, the agreement has been cancelled"
  expect mistake_in(heading) == "4: the agreement has no `start` line"
}

test "a line that's wrong, repeated or out of place is refused" {
  expect mistake_after_start("2026-02-30 pause") == "6: 2026-02-30 isn't a date, such as 2026-01-31"
  expect mistake_after_start("9999-01-01 pause") == "6: a year has to be from 0001 to 9998"
  expect mistake_after_start("2026-02-01 pause until May").starts_with("6: expected `start PLAN")
  expect mistake_after_start("custmer bo Bo").starts_with("6: expected firm, currency")
  expect mistake_after_start("# note\r2026-02-01 cancel") == "6: it has a control character"
  expect mistake_after_start("agreement mail weekly")
    == "6: expected monthly, quarterly or yearly, and not weekly"
  expect mistake_after_start("agreement web yearly") == "6: acme already has an agreement web"
  expect mistake_after_start("customer acme Other") == "6: there's already a customer acme"
  expect mistake_after_start("firm Other") == "6: the firm is given twice"
  expect mistake_after_start("currency USD") == "6: the currency is given twice"
  expect mistake_after_start("address Leeds")
    == "6: an address goes right under the firm or a customer"
  expect mistake_after_start("customer bo Bo\n2026-02-01 cancel")
    == "7: a dated line goes under an agreement"
  expect mistake_in("firm N\nagreement web monthly") == "2: an agreement goes under a customer"
  expect mistake_after_start("customer bo") == "6: expected `customer ID NAME`"
  expect mistake_in("currency US dollars") == "1: expected one word for the currency, such as EUR"
  expect mistake_in("") == "0: it needs a line `firm NAME`"
  expect mistake_in("firm N") == "0: it needs a line such as `currency EUR`"
}

test "a lone # is refused wherever it is on a line with a name or an address" {
  keyword = each("firm", "customer", "address")
  rest = each("#", "# bo Bo", "bo # Bo", "bo Bo #", "bo Bo  # pays late")
  expect mistake_in("customer acme Acme\n{keyword} {rest}").starts_with("2: a lone # can't be")
}

test "any other line may end with a comment" {
  text = heading + """
    2026-01-01 start Basic at 10
    2026-02-01 change Pro at 20
    2026-03-01 pause
    2026-04-01 resume
    2026-05-01 cancel
    # address Suite
    """
  line = text.lines()[each(1, 3, 4, 5, 6, 7, 8, 9)]
  expect parse(text.replace(line, "{line} # address # 4")) == parse(text)
}

test "a damaged file is read or refused, without a panic" (position: u16, new_byte: u8?) {
  for text in [sample, taxed_sample, payment_sample] {
    var bytes = copy text.bytes
    index = Int(position) % bytes.size
    if new_byte is some(byte) { bytes[index] = byte } else { bytes.truncate(index) }
    _ = mistake_in(bytes.utf8_lossy())
  }
}

const taxed_sample = """
  firm Northwind
    taxed VAT
    address 1 Quay Street
  currency EUR
  tax VAT  # the standard rate
    2026-02-01 rate 21.125  # from the budget
    2020-01-01 rate 20.0
  customer a A Ltd
    agreement news monthly
      taxed Reduced  # printed matter
      2026-01-05 start Digest at 10
    agreement web monthly
      2026-01-05 start Basic at 10
  customer b B Inc
    taxed Export
    agreement news monthly
      2026-01-05 start Digest at 10
    agreement web monthly
      taxed VAT
      2026-01-05 start Basic at 10
  tax Export
    2020-01-01 rate 0
  tax Reduced
    2020-01-01 rate 100.000
  """

test "an agreement's tax outranks its customer's, which outranks the firm's" {
  book = parse(taxed_sample)
  expect book.agreements.map(agreement => copy (agreement.tax?.name else "none"))
    == ["Reduced", "VAT", "Export", "VAT"]
  expect book.agreements[1].tax == Tax {
    name: "VAT",
    changes: [
      RateChange { date: date("2026-02-01"), percent: 21.125 },
      RateChange { date: date("2020-01-01"), percent: 20 },
    ],
  }
}

// Each agreement has a `start`, and that many more dated lines.
type ExtraLines = Int where 0 <= it <= 2
type Deals = List<ExtraLines> where it.size <= 3
type Customers = List<Deals> where 1 <= it.size <= 3

test "wherever a `taxed` is put, it covers all that's under its heading or is refused" (
  customers: Customers,
) {
  // Each line comes with the start of the ids that a `taxed` below it has to cover, if it may be
  // there.
  var lines = List<(Text, Text?)>()
  for customer, deals in customers {
    lines.push(("customer c{customer} C", "c{customer}"))
    for deal, extra in deals {
      lines.push(("agreement c{customer}-{deal} monthly", "c{customer}-{deal}"))
      for month in reverse 2..2 + extra {
        lines.push(("2026-0{month}-01 change Pro at {month}", none))
      }

      lines.push(("2026-01-01 start Basic at 10", none))
    }
  }

  between = each("", "# sold abroad", "currency EUR")
  top = "firm N\ntaxed VAT\n{vat}tax Export\n2026-01-01 rate 0\n"
  bottom = if between == "currency EUR" { "" } else { "currency EUR" }
  for at, (_, covered) in lines {
    var written = lines.map(line => copy line.0)
    written.insert(at + 1, "{between}\n  taxed Export")
    text = "{top}{written.join("\n")}\n{bottom}"
    if covered is some(prefix) {
      for agreement in parse(text).agreements {
        expect agreement.tax?.name
          == if agreement.id.starts_with(prefix) { "Export" } else { "VAT" }
      }
    } else {
      expect mistake_in(text).starts_with("{at + 9}: `taxed` can't follow an agreement's dated")
    }
  }
}

test "a rate that could be misread is refused" {
  rate = each("-1", "+5", "100.001", "5.5555", "5.0000", "5,5", "20%", "1e1", ".", "1.2.3")
  expect mistake_after_start("tax VAT\n2026-01-01 rate {rate}")
    == "7: {rate} isn't a rate from 0 to 100, with at most three decimals"
  expect mistake_after_start("tax VAT\n2026-01-01 {each("rate", "rate 20 %", "20", "cancel")}")
    == "7: under a tax, expected `DATE rate PERCENT`"
}

const vat = "tax VAT\n2026-01-01 rate 20\n"
const taxed_agreement = heading + "taxed VAT\n2026-01-01 start Basic at 10\n"

test "a tax that's repeated, incomplete or out of place is refused" {
  expect mistake_after_start(vat + vat) == "8: there's already a tax VAT"
  expect mistake_in("{taxed_agreement}tax GST\n{vat}") == "7: GST needs a line `DATE rate PERCENT`"
  expect mistake_after_start("{vat}2025-01-01 rate 19\n2026-01-01 rate {each("20", "21")}")
    == "9: VAT already has a rate from 2026-01-01"
  expect mistake_after_start(each("tax", "tax Sales tax")).starts_with("6: expected `tax NAME`")
  expect mistake_after_start("2026-01-01 rate 20") == "6: a rate goes under a tax"
  expect mistake_after_start("{vat}agreement mail yearly")
    == "8: an agreement goes under a customer"
  expect mistake_after_start("{vat}address Leeds").starts_with("8: an address goes right under")
}

test "a `taxed` that's unknown, repeated, out of place or missing is refused" {
  expect mistake_in(taxed_agreement) == "5: there's no tax VAT"
  expect mistake_in("{taxed_agreement}customer bo Bo\ntaxed vat\n{vat}") == "8: there's no tax vat"
  expect mistake_in("{heading}taxed VAT\ntaxed VAT\n{vat}")
    == "6: this heading already has a `taxed`, on line 5"
  expect mistake_in("{taxed_agreement}taxed VAT\n{vat}").starts_with("7: `taxed` can't follow")
  expect mistake_in("{each("firm N", "customer a A")}\ntaxed A\naddress Leeds\ntaxed B")
    == "4: this heading already has a `taxed`, on line 2"
  expect mistake_after_start(each("taxed", "taxed at 20")).starts_with("6: expected `taxed NAME`")
  expect mistake_in("{each("\n\n", vat)}taxed VAT")
    == "3: `taxed` goes under the firm, a customer or an agreement"
  expect mistake_after_start("customer bo Bo\ntaxed VAT\n{vat}")
    == "4: the agreement, its customer or the firm needs a line `taxed NAME`"
}

const payment_sample = """
  firm Northwind
    terms 30  # the usual
    pay Quay   Bank
    address 1 Quay Street
    pay Account #4417
  currency EUR
    pay Quay Bank
  customer a A Ltd
    agreement web monthly
      2026-01-05 start Basic at 10
  customer b B Inc
    address Leeds
    terms 0
    agreement web monthly
      2026-01-05 start Basic at 10
  """

test "the firm and each customer may have terms" {
  book = parse(payment_sample)
  expect book.terms.keys() == [:firm, :customer("b")]
  expect book.terms[:firm] == 30 and book.terms[:customer("b")] == 0
  expect parse(sample).terms.is_empty()
}

test "terms are any number of days up to 365, even with leading zeros or after the currency" {
  zeros = each("", "0", "0".repeat(30))
  for days in 0..=365 {
    expect parse("firm N\ncurrency EUR\nterms {zeros}{days}").terms[:firm] == days
  }
}

test "any other terms are refused" {
  owner = each("firm N", "customer a A")
  for days in [
    "366", "-1", "-0", "+30", "30.0", "1e2", "3_0", "30d", "٣٠", "18446744073709551646",
  ] {
    expect mistake_in("{owner}\nterms {days}") == "2: {days} isn't a number of days from 0 to 365"
  }

  expect mistake_in("{owner}\n{each("terms", "terms # 30", "terms 30 days")}")
    == "2: expected `terms DAYS`, such as `terms 30`"
}

test "terms that are repeated or out of place are refused" {
  twice = "terms 0\naddress Leeds\nterms {each(0, 30)}"
  expect mistake_in("firm N\n{twice}") == "4: the firm already has terms"
  expect mistake_in("customer a A\n{twice}") == "4: a already has terms"
  for above in ["\n\n", "firm N\ntax VAT\n", "customer a A\nagreement web monthly\n"] {
    expect mistake_in("{above}terms 30") == "3: `terms` goes right under the firm or a customer"
  }
}

test "payment details are kept in the order written, apart from the address" {
  book = parse(payment_sample)
  expect book.payment_details == ["Quay Bank", "Account #4417", "Quay Bank"]
  expect book.firm.address == ["1 Quay Street"]
}

test "a `pay` that's empty, has a lone # or is out of place is refused" {
  expect mistake_in("firm N\n{each("pay", "pay \t\u{a0}")}") == "2: expected `pay TEXT`"
  for rest in ["#", "# 4417", "Account # 4417", "Account #"] {
    expect mistake_in("firm N\npay {rest}").starts_with("2: a lone # can't be in payment details, ")
  }

  for above in [
    "\n",
    "firm N\ncustomer a A",
    "firm N\ntax VAT",
    "customer a A\nagreement b yearly",
  ] {
    expect mistake_in("{above}\npay Quay Bank") == "3: `pay` goes under the firm"
  }
}
