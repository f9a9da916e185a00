import ./agreements { Plan }
import ./calendar { Schedule }
import ./helpers { date }

fn at(price: Price) -> Status { :active(Plan { name: "Hosting", price }) }

// Returns the amounts that are due under an agreement that renews on the first of each month.
fn amounts(changes: [(Str, Status)], today: Str) -> Text {
  agreement = Agreement {
    customer: "acme",
    id: "web",
    schedule: Schedule { frequency: :monthly, anchor: date("2026-01-01") },
    changes: changes.map(((day, status)) => Change { date: date(day), status }),
  }

  charges_through([agreement], date(today)).map(charge => "{charge.amount}").join(" ")
}

test "a period is charged in advance, from its first day" {
  expect amounts([("2026-01-01", at(100))], "2025-12-31") == ""
  expect amounts([("2026-01-01", at(100))], "2026-01-31") == "100.00"
  expect amounts([("2026-01-01", at(100))], "2026-02-01") == "100.00 100.00"
}

test "a partial first period is due on the day that it starts" {
  expect amounts([("2026-04-21", at(90))], "2026-04-20") == ""
  expect amounts([("2026-04-21", at(90))], "2026-04-21") == "30.00"
}

test "a change of plan is charged by the day, even before it has happened" {
  expect amounts([("2026-04-01", at(90)), ("2026-04-11", at(120))], "2026-04-01") == "110.00"
}

test "paused and cancelled days are free" {
  expect amounts(
    [
      ("2026-04-01", at(30)),
      ("2026-04-16", :paused),
      ("2026-06-21", at(30)),
      ("2026-07-01", :cancelled),
    ],
    "2026-07-01",
  ) == "15.00 0.00 10.00 0.00"
}

test "of two changes on one day, the second wins" {
  expect amounts([("2026-04-01", at(30)), ("2026-04-01", :cancelled)], "2026-04-01") == "0.00"
}

test "a period is rounded once, and half a cent goes up" {
  expect amounts([("2026-04-16", at(0.01))], "2026-04-16") == "0.01"
  expect amounts([("2026-04-17", at(0.01))], "2026-04-17") == "0.00"
  expect amounts([("2026-04-01", at(0.01)), ("2026-04-16", at(0.01))], "2026-04-16") == "0.01"
}

test "the highest price doesn't overflow" {
  expect amounts([("2026-01-01", at(max_price))], "2026-01-01") == "999999999.99"
}
