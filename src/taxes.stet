// Which rate of a tax applies on a day, and what it adds to a cost.
import time { Date }
import ./agreements { Money, Percent, Price, RateChange, Tax }

// One tax at one percentage, such as VAT at 20%.
pub data TaxRate { name: Text, percent: Percent }

// A sum of money before tax, and the tax that goes with it.
pub data Amounts { cost: Money = 0, tax: Money = 0 }

pub fn Amounts.add(edit self, other: Amounts) {
  @cost += other.cost
  @tax += other.tax
}

pub fn Amounts.negated(self) -> Amounts { Amounts { cost: -@cost, tax: -@tax } }

// This lets one claim cover both.
pub type Part = cost | tax

pub spec fn Amounts.cents(self, part: Part) -> Int {
  match part {
    :cost => @cost.units
    :tax => @tax.units
  }
}

// Returns the change with the latest date, of those that have taken effect by this day.
pub spec fn latest_change(changes: [RateChange], day: Date) -> RateChange? {
  claim match result {
    none => every change in changes { day < change.date }
    some(latest) => changes.has(latest)
      and latest.date <= day
      and every change in changes { change.date <= latest.date or day < change.date }
  }

  lowest = changes.last() else return none
  above = latest_change(changes[..changes.size - 1], day)
  if day < lowest.date or (above is some(other) and lowest.date < other.date) { return above }
  lowest
}

pub spec fn rate_on(tax: Tax, day: Date) -> TaxRate? {
  latest = try latest_change(tax.changes, day)
  TaxRate { name: tax.name, percent: latest.percent }
}

// Returns none for a day before the tax's first rate.
pub fn find_rate(tax: Tax, day: Date) -> TaxRate? {
  claim result == rate_on(tax, day)

  var latest: RateChange? = none
  for at, change in tax.changes {
    invariant latest == latest_change(tax.changes[..at], day)

    if (latest?.date else change.date) <= change.date <= day { latest = change }
  }

  TaxRate { name: tax.name, percent: try latest?.percent }
}

// The tax on a cost, both in cents. A percentage counts in thousandths, so the whole is 100,000.
pub spec fn tax_on(cost: Int, rate: TaxRate?) -> Int {
  some(TaxRate { percent, .. }) = rate else return 0
  (cost * percent.units + 50_000).floor_div(100_000)
}

pub fn tax_for(cost: Price, rate: TaxRate?) -> Price {
  claim result.units == tax_on(cost.units, rate)

  // The harm to rule out: a tax that's more than the cost, or over half a cent from the exact one.
  claim result <= cost
  claim if rate is some(known) {
    -50_000 < result.units * 100_000 - cost.units * known.percent.units <= 50_000
  }

  percent = rate?.percent else return 0
  cost.mul_div(percent.units, 100_000, :half_up) else never
}
