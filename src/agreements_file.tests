import ./helpers { date }

const heading = "firm Northwind\ncurrency EUR\ncustomer acme Acme Ltd\nagreement web monthly\n"

const sample = """
  # Kept by Jo.
  firm Northwind Hosting
    address 1 Quay Street
  currency EUR

  customer acme Acme   Ltd
    #since 2026
    address Suite #4
    address Leeds
    agreement web quarterly renewing 2026-01-01  # calendar quarters
      2026-02-10 start Support at home at 99.5
      2026-05-01 cancel
  """

test "every kind of line is read" {
  // Some editors add a byte-order mark, and end lines with CR LF.
  book = parse(each(sample, "\u{feff}{sample.replace("\n", "\r\n")}"))
  expect book.firm == Party { name: "Northwind Hosting", address: ["1 Quay Street"] }
  expect book.currency == "EUR"
  expect book.customers["acme"] == Party { name: "Acme Ltd", address: ["Suite #4", "Leeds"] }
  expect book.agreements == [
    Agreement {
      customer: "acme",
      id: "web",
      schedule: Schedule { frequency: :quarterly, anchor: date("2026-01-01") },
      changes: [
        Change {
          date: date("2026-02-10"),
          status: :active(Plan { name: "Support at home", price: 99.50 }),
        },
        Change { date: date("2026-05-01"), status: :cancelled },
      ],
    },
  ]
}

test "events are taken in order of date, and a change during a pause waits for its end" {
  agreement = parse(
    heading + """
      2026-04-01 resume
      2026-01-31 start Basic at 10
      2026-03-01 change Pro at 20
      2026-02-01 pause
      """
  ).agreements[0]
  expect agreement.schedule.anchor == date("2026-01-31")
  expect agreement.changes[1..] == [
    Change { date: date("2026-02-01"), status: :paused },
    Change { date: date("2026-04-01"), status: :active(Plan { name: "Pro", price: 20 }) },
  ]
}

fn mistake_in(text: Str) -> Text {
  _ = parse(text) catch e { return "{e.line else 0}: {e.message}" }
  "no mistake"
}

// Puts these lines, from line 6 on, under an agreement that has started.
fn mistake_after_start(lines: Str) -> Text {
  mistake_in("{heading}2026-01-01 start Basic at 10\n{lines}")
}

test "a price that could be misread is refused" {
  price = each("-1", "1,200", "1.200", "1e3", "1.2.3", ".", "€5", "1000000000")
  expect mistake_after_start("2026-02-01 change Pro at {price}")
    == "6: {price} isn't a price from 0.00 to 999999999.99"
  expect mistake_after_start("2026-02-01 change {each("Pro at 1 200", "Pro 5", "at 5")}")
    == "6: expected a plan and its price, such as `Basic hosting at 100.00`"
}

test "events that contradict each other are refused" {
  expect mistake_after_start("2025-12-31 cancel") == "6: the agreement hasn't started by 2025-12-31"
  expect mistake_after_start("2026-02-01 resume") == "6: by 2026-02-01, the agreement isn't paused"
  expect mistake_after_start("2026-02-01 pause\n2026-03-01 pause")
    == "7: by 2026-03-01, the agreement is already paused"
  expect mistake_after_start("2026-02-01 start Pro at 5")
    == "6: by 2026-02-01, the agreement has already started"
  expect mistake_after_start("2026-03-01 change Pro at 5\n2026-02-01 cancel")
    == "6: by 2026-03-01, the agreement has been cancelled"
  expect mistake_in(heading) == "4: the agreement has no `start` line"
}

test "a line that's wrong, repeated or out of place is refused" {
  expect mistake_after_start("2026-02-30 pause") == "6: 2026-02-30 isn't a date, such as 2026-01-31"
  expect mistake_after_start("9999-01-01 pause") == "6: a year has to be from 0001 to 9998"
  expect mistake_after_start("2026-02-01 pause until May").starts_with("6: expected `start PLAN")
  expect mistake_after_start("custmer bo Bo").starts_with("6: expected firm, currency")
  expect mistake_after_start("# note\r2026-02-01 cancel") == "6: it has a control character"
  expect mistake_after_start("agreement mail weekly")
    == "6: expected monthly, quarterly or yearly, and not weekly"
  expect mistake_after_start("agreement web yearly") == "6: acme already has an agreement web"
  expect mistake_after_start("customer acme Other") == "6: there's already a customer acme"
  expect mistake_after_start("firm Other") == "6: the firm is given twice"
  expect mistake_after_start("currency USD") == "6: the currency is given twice"
  expect mistake_after_start("address Leeds")
    == "6: an address goes right under the firm or a customer"
  expect mistake_after_start("customer bo Bo\n2026-02-01 cancel")
    == "7: a dated line goes under an agreement"
  expect mistake_in("firm N\nagreement web monthly") == "2: an agreement goes under a customer"
  expect mistake_after_start("customer bo") == "6: expected `customer ID NAME`"
  expect mistake_in("currency US dollars") == "1: expected one word for the currency, such as EUR"
  expect mistake_in("") == "0: it needs a line `firm NAME`"
  expect mistake_in("firm N") == "0: it needs a line such as `currency EUR`"
}

test "a lone # is refused wherever it is on a line with a name or an address" {
  keyword = each("firm", "customer", "address")
  rest = each("#", "# bo Bo", "bo # Bo", "bo Bo #", "bo Bo  # pays late")
  expect mistake_in("customer acme Acme\n{keyword} {rest}").starts_with("2: a lone # can't be")
}

test "any other line may end with a comment" {
  text = heading + """
    2026-01-01 start Basic at 10
    2026-02-01 change Pro at 20
    2026-03-01 pause
    2026-04-01 resume
    2026-05-01 cancel
    # address Suite
    """
  line = text.lines()[each(1, 3, 4, 5, 6, 7, 8, 9)]
  expect parse(text.replace(line, "{line} # address # 4")) == parse(text)
}

test "a damaged file is read or refused, without a panic" (position: u16, new_byte: u8?) {
  var bytes = copy sample.bytes
  index = Int(position) % bytes.size
  if new_byte is some(byte) { bytes[index] = byte } else { bytes.truncate(index) }
  _ = mistake_in(bytes.utf8_lossy())
}
