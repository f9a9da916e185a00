import ./helpers { date }

// Returns the billing dates around the days from `first` through `last`.
fn billing_dates(frequency: Frequency, anchor: Str, first: Str, last: Str) -> Text {
  periods = Schedule { frequency, anchor: date(anchor) }.periods(date(first), date(last))
  final = periods.last() else return ""
  (periods.map(period => "{period.from}") + ["{final.until}"]).join(" ")
}

test "billing on the 31st returns to it after a shorter month" {
  expect billing_dates(:monthly, "2026-01-31", "2026-01-31", "2026-04-30")
    == "2026-01-31 2026-02-28 2026-03-31 2026-04-30 2026-05-31"
  expect billing_dates(:quarterly, "2023-08-31", "2023-08-31", "2024-05-30")
    == "2023-08-31 2023-11-30 2024-02-29 2024-05-31"
}

test "billing on February 29 returns to it in a leap year" {
  expect billing_dates(:yearly, "2024-02-29", "2024-02-29", "2027-02-28")
    == "2024-02-29 2025-02-28 2026-02-28 2027-02-28 2028-02-29"
}

test "the anchor may be before or after the first day" {
  expect billing_dates(:quarterly, each("2020-01-01", "2030-10-01"), "2026-02-10", "2026-04-01")
    == "2026-01-01 2026-04-01 2026-07-01"
  expect billing_dates(:monthly, "2026-03-31", "2026-02-27", "2026-02-27")
    == "2026-01-31 2026-02-28"
}

test "there's no period before the first day has come" {
  expect billing_dates(:monthly, "2026-01-01", "2026-01-20", "2026-01-19") == ""
}

test "the earliest and latest dates have periods" {
  expect billing_dates(:yearly, "2026-12-31", "0001-01-01", "0001-01-01") == "0000-12-31 0001-12-31"
  expect billing_dates(:yearly, "2026-12-31", "9998-12-31", "9998-12-31") == "9998-12-31 9999-12-31"
}
