// Billing dates, and the periods between them.
import time { Date }

// A date that a person may give. The calendar's first and last years are left out, so that the
// yearly period around any such date is still inside the calendar.
pub type InputDate = Date where 1 <= it.year <= 9998

pub table Frequency | months: Int {
  monthly           | 1
  quarterly         | 3
  yearly            | 12
}

// The days from `from` up to, but not including, `until`.
pub data Period { from: Date, until: Date } where from < until

// `anchor` is any one of the billing dates. The others lie whole periods before and after it.
pub data Schedule { frequency: Frequency, anchor: InputDate }

// Counts months from January of the year 0.
pub fn month_number(date: Date) -> Int {
  // The claims below use this function, so they'd share a slip in it.
  claim result.floor_div(12) == date.year and result.floor_mod(12) + 1 == date.month

  date.year * 12 + date.month - 1
}

// A billing date has the anchor's day of the month, or is the last day of a month that's too short.
pub spec fn Schedule.bills_on(self, date: Date) -> Bool {
  (month_number(date) - month_number(@anchor)).floor_mod(@frequency.months) == 0
    and date.day == min(@anchor.day, time.days_in_month(date.year, date.month))
}

// The period runs from one billing date to the very next.
pub spec fn Schedule.has_period(self, period: Period) -> Bool {
  @bills_on(period.from)
    and @bills_on(period.until)
    and month_number(period.until) == month_number(period.from) + @frequency.months
}

pub spec fn is_same_or_apart(a: Period, b: Period) -> Bool {
  a == b or a.until <= b.from or b.until <= a.from
}

// The harm to rule out: a day that's in two periods, and so is paid for twice.
pub proof fn periods_never_overlap(schedule: Schedule, a: Period, b: Period) {
  require schedule.has_period(a), schedule.has_period(b)
  claim is_same_or_apart(a, b)
}

// This always counts from the anchor. Counting from the previous billing date would never get back
// from February 28 to the 31st.
fn Schedule.date_in(self, month: Int) -> Date {
  require 0 <= month < 120_000
  claim month_number(result) == month
  claim result.day == min(@anchor.day, time.days_in_month(result.year, result.month))

  @anchor.plus_months(month - month_number(@anchor)) else panic("the month is in the calendar")
}

fn Schedule.period_around(self, date: InputDate) -> Period {
  claim @has_period(result)
  claim result.from <= date < result.until

  step = @frequency.months
  var month = month_number(date) - (month_number(date) - month_number(@anchor)).floor_mod(step)
  if @date_in(month) > date { month -= step }
  Period { from: @date_in(month), until: @date_in(month + step) }
}

// Lists the periods that have any of the days from `first` through `last`.
pub fn Schedule.periods(self, first: InputDate, last: InputDate) -> List<Period> {
  claim result.is_empty() == (last < first)
  claim every period in result { @has_period(period) }

  // There's no gap and no overlap, and there's no period too many at either end.
  claim every i in 1..result.size { result[i].from == result[i - 1].until }
  claim if result.first() is some(period) { period.from <= first < period.until }
  claim if result.last() is some(period) { period.from <= last < period.until }

  // Each of the schedule's periods that has one of those days is listed once.
  claim every other: Period {
    is_wanted = @has_period(other) and first < other.until and other.from <= last
    result.count_of(other) == if is_wanted and first <= last { 1 } else { 0 }
  }

  if last < first { return [] }
  var period = @period_around(first)
  prove every other: Period {
    if @has_period(other) { is_same_or_apart(other, period) }
  }

  var periods: List<Period> = [period]
  while period.until <= last {
    invariant periods.last() == period and period.from <= last and first < period.until
    invariant @has_period(period) and every done in periods { @has_period(done) }
    invariant every other: Period {
      is_done = @has_period(other) and first < other.until and other.from < period.until
      periods.count_of(other) == if is_done { 1 } else { 0 }
    }

    until = @date_in(month_number(period.until) + @frequency.months)
    period = Period { from: period.until, until }
    prove every other: Period {
      if @has_period(other) { is_same_or_apart(other, period) }
    } by {
      periods_never_overlap(self, other, period)
    }

    periods.push(period)
  }

  periods
}
