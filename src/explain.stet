// Puts into words why a line is on a document.
import time { Date }
import ./agreements { Money, Status }
import ./calendar { Period }
import ./history { Document, Kind }
import ./pricing { Account, Charge, Subject }
import ./taxes { TaxRate }

pub fn money(amount: Money) -> Text { amount.text().with_commas() }

pub fn tax_rate(rate: TaxRate) -> Text {
  "{rate.name} at {rate.percent.text().without_trailing_zeros()}%"
}

// People count both ends, so this gives the last day and not the one after it.
pub fn days(period: Period) -> Text {
  last = period.until.plus_days(-1) else panic("a period ends after it begins")
  if last == period.from { "{last}" } else { "{period.from} to {last}" }
}

// The lines that a run gives a period, by their rates. Only a change of tax needs two.
type Lines = one(TaxRate?) | retaxed(TaxRate?, TaxRate?)

// What there is to say about a period.
data Story {
  lines: Lines,
  rate_now: TaxRate? = none,
  cost: List<Text> = ["No such period is due under the current agreements, so it costs 0.00"],
  billed: List<Text> = [],
}

pub type Reasons { stories: Map<Subject, Story> }

// Gathers the reasons for a run's lines, of which each of these accounts gets one.
pub fn Reasons.new(accounts: [Account], charges: [Charge], documents: [Document]) -> Reasons {
  var stories = Map<Subject, Story>()
  for account in accounts {
    if edit stories.get(account.subject) is some(story) {
      if story.lines is :one(first) { story.lines = :retaxed(first, account.rate) }
    } else {
      stories[account.subject] = Story { lines: :one(account.rate) }
    }
  }

  for charge in charges {
    edit story = stories.get(charge.subject) else continue
    story.rate_now = charge.rate
    story.cost = describe_charge(charge)
  }

  for document in documents {
    for line in document.lines {
      edit story = stories.get(document.subject_of(line)) else continue
      verb = past_tense(document.kind)
      story.billed.push("Already {verb} {money(line.amount)} on {document.label()}")
    }
  }

  Reasons { stories }
}

// Says what the line's period costs and why, and what has been billed for it before.
pub fn Reasons.for_line(self, account: Account) -> List<Text> {
  story = @stories[account.subject]
  match story.lines {
    :one(_) => story.cost + story.billed
    :retaxed(first, second) =>
      story.for_retaxed_line(account.rate, if account.rate == first { second } else { first })
  }
}

// The line under the new rate says what the period costs, and the other what has been billed.
fn Story.for_retaxed_line(self, rate: TaxRate?, other: TaxRate?) -> List<Text> {
  if rate == @rate_now {
    @cost + [describe_tax_change(other, rate), "So it's credited, and invoiced afresh"]
  } else {
    [describe_tax_change(rate, other), "So all that stands billed for it is credited"] + @billed
  }
}

fn describe_tax_change(was: TaxRate?, now: TaxRate?) -> Text {
  "Its tax has changed from {was.map(tax_rate) else "none"} to {now.map(tax_rate) else "none"}"
}

table past_tense(kind: Kind) -> Str {
  :invoice     => "invoiced"
  :credit_note => "credited"
}

fn describe_charge(charge: Charge) -> List<Text> {
  if charge.spans is [whole] {
    return ["{describe_status(whole.status)}, for the whole period"]
  }

  length = time.days_between(charge.subject.period.from, charge.subject.period.until)
  var reasons = charge.spans.map(span => {
    dates = Period {
      from: Date.from_day_number(span.from),
      until: Date.from_day_number(span.until),
    }

    "{describe_status(span.status)}, for {span.until - span.from} of {length} days ({days(dates)})"
  })

  reasons.push("By the day, the period costs {money(charge.amount)}")
  reasons
}

fn describe_status(status: Status) -> Text {
  match status {
    :not_started => "Not started"
    :active(plan) => "{plan.name} at {money(plan.price)}"
    :paused => "Paused"
    :cancelled => "Cancelled"
  }
}
