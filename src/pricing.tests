import ./agreements { Plan, RateChange, Tax }
import ./calendar { Schedule }
import ./helpers { date }

fn at(price: Price) -> Status { :active(Plan { name: "Hosting", price }) }

// Returns an agreement that renews on the first of each month.
fn monthly(changes: [(Str, Status)]) -> Agreement {
  Agreement {
    customer: "acme",
    id: "web",
    schedule: Schedule { frequency: :monthly, anchor: date("2026-01-01") },
    changes: changes.map(((day, status)) => Change { date: date(day), status }),
  }
}

fn amounts(changes: [(Str, Status)], today: Str) -> Text {
  charges_through([monthly(changes)], date(today)).map(charge => "{charge.amount}").join(" ")
}

test "a period is charged in advance, from its first day" {
  expect amounts([("2026-01-01", at(100))], "2025-12-31") == ""
  expect amounts([("2026-01-01", at(100))], "2026-01-31") == "100.00"
  expect amounts([("2026-01-01", at(100))], "2026-02-01") == "100.00 100.00"
}

test "a partial first period is due on the day that it starts" {
  expect amounts([("2026-04-21", at(90))], "2026-04-20") == ""
  expect amounts([("2026-04-21", at(90))], "2026-04-21") == "30.00"
}

test "a change of plan is charged by the day, even before it has happened" {
  expect amounts([("2026-04-01", at(90)), ("2026-04-11", at(120))], "2026-04-01") == "110.00"
}

test "paused and cancelled days are free" {
  expect amounts(
    [
      ("2026-04-01", at(30)),
      ("2026-04-16", :paused),
      ("2026-06-21", at(30)),
      ("2026-07-01", :cancelled),
    ],
    "2026-07-01",
  ) == "15.00 0.00 10.00 0.00"
}

test "of two changes on one day, the second wins" {
  expect amounts([("2026-04-01", at(30)), ("2026-04-01", :cancelled)], "2026-04-01") == "0.00"
}

test "a period is rounded once, and half a cent goes up" {
  expect amounts([("2026-04-16", at(0.01))], "2026-04-16") == "0.01"
  expect amounts([("2026-04-17", at(0.01))], "2026-04-17") == "0.00"
  expect amounts([("2026-04-01", at(0.01)), ("2026-04-16", at(0.01))], "2026-04-16") == "0.01"
}

test "the highest price doesn't overflow" {
  expect amounts([("2026-01-01", at(max_price))], "2026-01-01") == "999999999.99"
}

// Returns each period's tax through June, at 10% from April 16 and at 20% from May 2.
fn taxes_due(changes: [(Str, Status)]) -> Text {
  tax = Tax {
    name: "VAT",
    changes: [
      RateChange { date: date("2026-04-16"), percent: 10 },
      RateChange { date: date("2026-05-02"), percent: 20 },
    ],
  }

  agreement = Agreement { ..monthly(changes), tax }
  charges_through([agreement], date("2026-06-30")).map(charge => "{charge.tax}").join(" ")
}

test "a whole period takes the rate of the day on which it comes due" {
  expect taxes_due([("2026-04-15", at(30))]) == "0.00 3.00 6.00"
  expect taxes_due([("2026-04-16", at(30))]) == "1.50 3.00 6.00"
  expect taxes_due([("2026-04-16", at(30)), ("2026-05-01", :paused), ("2026-05-22", at(31))])
    == "1.50 1.00 6.20"
}
