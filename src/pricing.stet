// What should have been charged under the agreements.
import time { Date, DayNumber }
import ./agreements { Agreement, Change, Money, Price, Status, max_price, status_on }
import ./calendar { InputDate, Period }
import ./taxes { Amounts, Part, TaxRate }

// One period of one agreement.
pub data Subject { customer: Text, agreement: Text, period: Period }

// One period under one tax and rate, or untaxed. Charges and what was billed are matched by this,
// so a period whose tax changes is credited under the old one, and invoiced under the new.
pub data Account { subject: Subject, rate: TaxRate? }

// A run of days with one status, from `from` up to, but not including, `until`.
pub data Span { from: DayNumber, until: DayNumber, status: Status }

// `spans` are the reasons for the amount, which is before tax. `rate` is none if it's untaxed.
pub data Charge { subject: Subject, amount: Price, spans: List<Span>, rate: TaxRate?, tax: Price }
  where rate is not none or tax == 0

pub fn Charge.account(self) -> Account { Account { subject: @subject, rate: @rate } }

pub fn Charge.amounts(self) -> Amounts { Amounts { cost: @amount, tax: @tax } }

// The price, in cents for a whole period, that applies on a day.
pub spec fn price_on(changes: [Change], day: Int) -> Int {
  claim 0 <= result <= max_price.units

  if status_on(changes, day) is :active(plan) { plan.price.units } else { 0 }
}

pub spec fn sum_of_prices(changes: [Change], from: Int, until: Int) -> Int {
  range_list(from, until).sum(day => price_on(changes, day))
}

// The amount is the average of each day's price, to the nearest cent. Half a cent goes up.
pub spec fn is_cost_of(amount: Money, changes: [Change], period: Period) -> Bool {
  days = period.until.day_number() - period.from.day_number()
  exact = sum_of_prices(changes, period.from.day_number(), period.until.day_number())
  days > 0 and -days < 2 * (amount.units * days - exact) <= days
}

// The one amount, in cents, that `is_cost_of` allows.
pub spec fn cost_of(changes: [Change], period: Period) -> Int {
  days = period.until.day_number() - period.from.day_number()
  exact = sum_of_prices(changes, period.from.day_number(), period.until.day_number())
  if days > 0 { (2 * exact + days).floor_div(2 * days) } else { 0 }
}

// The spans make up the days from `from` until `until`, in order, and each has its days' status.
pub spec fn explains(spans: [Span], changes: [Change], from: Int, until: Int) -> Bool {
  last = spans.last() else return from == until
  last.from < last.until
    and last.until == until
    and every day in last.from..until { status_on(changes, day) == last.status }
    and explains(spans[..spans.size - 1], changes, from, last.from)
}

fn price_of(status: Status) -> Price {
  match status {
    :active(plan) => plan.price
    :not_started | :paused | :cancelled => 0
  }
}

// Returns the span that begins on `from`. It ends at the next change, or else at `limit`.
fn span_from(changes: [Change], from: DayNumber, limit: DayNumber) -> Span {
  require from < limit
  claim result.from == from and from < result.until <= limit
  claim every day in from..result.until { status_on(changes, day) == result.status }
  claim every day in from..result.until { price_on(changes, day) == price_of(result.status).units }

  var span = Span { from, until: limit, status: :not_started }
  for at, change in changes {
    // The span is right for the changes that have been seen so far.
    invariant every day in from..span.until { status_on(changes[..at], day) == span.status }

    day = change.date.day_number()
    if day <= from { span.status = change.status } else { span.until = min(span.until, day) }
  }

  span
}

// A whole period has the rate of the day on which it comes due.
pub spec fn rate_of(agreement: Agreement, period: Period) -> TaxRate? {
  start = agreement.changes[0].date
  taxes.rate_on(try agreement.tax, if period.from < start { start } else { period.from })
}

fn rate_for(agreement: Agreement, period: Period) -> TaxRate? {
  claim result == rate_of(agreement, period)

  taxes.find_rate(try agreement.tax, max(period.from, agreement.changes[0].date))
}

pub fn charge_for(agreement: Agreement, period: Period) -> Charge {
  require period.from.day_number() < period.until.day_number()
  claim result.subject == Subject { customer: agreement.customer, agreement: agreement.id, period }
  claim is_cost_of(result.amount, agreement.changes, period)
  claim result.amount.units == cost_of(agreement.changes, period)
  claim result.rate == rate_of(agreement, period)
  claim result.tax.units == taxes.tax_on(result.amount.units, result.rate)
  claim explains(
    result.spans,
    agreement.changes,
    period.from.day_number(),
    period.until.day_number(),
  )

  (from, until) = (period.from.day_number(), period.until.day_number())
  var spans = List<Span>(), day = from, cent_days = 0
  while day < until {
    invariant from <= day <= until
    invariant cent_days == sum_of_prices(agreement.changes, from, day)

    span = span_from(agreement.changes, day, until)
    spec price = price_of(span.status).units
    proof sum_is_between(agreement.changes, day, span.until, price, price)
    cent_days += price_of(span.status).units * (span.until - day)
    day = span.until
    spans.push(span)
  }

  // Rounding once, and not for each span, means that splitting a period can't add a cent to it.
  amount = Money.units(cent_days).div(until - from, :half_up)
  subject = Subject { customer: agreement.customer, agreement: agreement.id, period }
  rate = rate_for(agreement, period)
  Charge { subject, amount, spans, rate, tax: taxes.tax_for(amount, rate) }
}

// The harm to rule out: paying more than the dearest of a period's days, or less than the cheapest.
// So a period at one price costs just that price, and one that's all paused or cancelled is free.
pub proof fn cost_is_between_the_prices(agreement: Agreement, period: Period, low: Int, high: Int) {
  require period.from.day_number() < period.until.day_number()
  require every day in period.from.day_number()..period.until.day_number() {
    low <= price_on(agreement.changes, day) <= high
  }

  claim if charge_for(agreement, period) returns charge { low <= charge.amount.units <= high }

  sum_is_between(agreement.changes, period.from.day_number(), period.until.day_number(), low, high)
}

// A period comes due on its first day, and an agreement's first period on the day that it starts.
pub spec fn is_due(agreement: Agreement, period: Period, today: Date) -> Bool {
  start = agreement.changes[0].date
  agreement.schedule.has_period(period)
    and start < period.until
    and start <= today
    and period.from <= today
}

pub spec fn is_due_under(subject: Subject, agreement: Agreement, today: Date) -> Bool {
  subject.customer == agreement.customer
    and subject.agreement == agreement.id
    and is_due(agreement, subject.period, today)
}

// What a sum of money covers: a customer as a whole, one period, or one period under one rate. It
// adds up either the amounts before tax, or the tax.
pub type Scope = customer(Text, Part) | subject(Subject, Part) | account(Account, Part)

// Returns the scope's period, if it has just one.
pub spec fn Scope.only_subject(self) -> Subject? {
  match self {
    :customer(_, _) => none
    :subject(subject, _) => subject
    :account(account, _) => account.subject
  }
}

pub spec fn Scope.counts(self, account: Account, amounts: Amounts) -> Int {
  match self {
    :customer(id, part) if account.subject.customer == id => amounts.cents(part)
    :subject(only, part) if account.subject == only => amounts.cents(part)
    :account(only, part) if account == only => amounts.cents(part)
    else => 0
  }
}

pub spec fn charged(charges: [Charge], scope: Scope) -> Int {
  charges.sum(charge => scope.counts(charge.account(), charge.amounts()))
}

// What a period comes to in a scope of its own, in cents. It has its cost and its tax under its own
// rate, and nothing under any other. This doesn't use `Scope.counts`, so as not to share its slips.
spec fn amount_of(agreement: Agreement, period: Period, scope: Scope) -> Int {
  (cost, rate) = (cost_of(agreement.changes, period), rate_of(agreement, period))
  match scope {
    :account(account, _) if account.rate != rate => 0
    :customer(_, part) | :subject(_, part) | :account(_, part) => match part {
      :cost => cost
      :tax => taxes.tax_on(cost, rate)
    }
  }
}

spec fn amount_under(agreement: Agreement, subject: Subject, scope: Scope, today: Date) -> Int {
  if not is_due_under(subject, agreement, today) { return 0 }
  amount_of(agreement, subject.period, scope)
}

// What the agreements say should have been charged for a period, in a scope of its own.
pub spec fn amount_due(
  agreements: [Agreement],
  subject: Subject,
  scope: Scope,
  today: Date,
) -> Int {
  agreements.sum(agreement => amount_under(agreement, subject, scope, today))
}

// Lists a charge for every period that has come due, even if it's free.
pub fn charges_through(agreements: [Agreement], today: InputDate) -> List<Charge> {
  // Each due period of each agreement is there once, at its cost, and nothing else is.
  claim every subject: Subject {
    result.count(charge => charge.subject == subject)
      == agreements.count(agreement => is_due_under(subject, agreement, today))
  }

  claim every scope: Scope {
    if scope.only_subject() is some(subject) {
      charged(result, scope) == amount_due(agreements, subject, scope, today)
    }
  }

  var charges = List<Charge>()
  for agreement in agreements { charges.append(charges_under(agreement, today)) }

  charges
}

fn charges_under(agreement: Agreement, today: InputDate) -> List<Charge> {
  claim every subject: Subject {
    result.count(charge => charge.subject == subject)
      == if is_due_under(subject, agreement, today) { 1 } else { 0 }
  }

  claim every scope: Scope {
    if scope.only_subject() is some(subject) {
      charged(result, scope) == amount_under(agreement, subject, scope, today)
    }
  }

  periods = due_periods(agreement, today)
  var charges = List<Charge>()
  for at, period in periods {
    invariant every subject: Subject {
      is_its_own = subject.customer == agreement.customer and subject.agreement == agreement.id
      charges.count(charge => charge.subject == subject)
        == if is_its_own { periods[..at].count_of(subject.period) } else { 0 }
    }

    invariant every charge in charges {
      charge.amount.units == cost_of(agreement.changes, charge.subject.period)
        and charge.rate == rate_of(agreement, charge.subject.period)
        and charge.tax.units == taxes.tax_on(charge.amount.units, charge.rate)
    }

    charges.push(charge_for(agreement, period))
  }

  prove every scope: Scope {
    if scope.only_subject() is some(subject) {
      charged(charges, scope)
        == charges.count(charge => charge.subject == subject)
          * amount_of(agreement, subject.period, scope)
    }
  } by {
    if scope.only_subject() is some(subject) {
      sum_of_equal_charges(charges, subject, scope, amount_of(agreement, subject.period, scope))
    }
  }

  charges
}

fn due_periods(agreement: Agreement, today: InputDate) -> List<Period> {
  claim every period: Period {
    result.count_of(period) == if is_due(agreement, period, today) { 1 } else { 0 }
  }

  agreement.schedule.periods(agreement.changes[0].date, today)
}

proof fn sum_of_equal_charges(charges: [Charge], subject: Subject, scope: Scope, cents: Int) {
  require every charge in charges {
    scope.counts(charge.account(), charge.amounts())
      == if charge.subject == subject { cents } else { 0 }
  }

  claim charged(charges, scope) == charges.count(charge => charge.subject == subject) * cents

  if not charges.is_empty() {
    sum_of_equal_charges(charges[..charges.size - 1], subject, scope, cents)
  }
}

proof fn sum_is_between(changes: [Change], from: Int, until: Int, low: Int, high: Int) {
  require from <= until, every day in from..until { low <= price_on(changes, day) <= high }
  decreases until - from
  claim low * (until - from) <= sum_of_prices(changes, from, until) <= high * (until - from)

  if from < until { sum_is_between(changes, from, until - 1, low, high) }
}
