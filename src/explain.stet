// Puts into words why a line is on a document.
import time { Date }
import ./agreements { Money, Status }
import ./calendar { Period }
import ./history { Document, Kind }
import ./pricing { Charge, Subject }
import ./taxes { TaxRate }

pub fn money(amount: Money) -> Text { amount.text().with_commas() }

pub fn tax_rate(rate: TaxRate) -> Text {
  "{rate.name} at {rate.percent.text().without_trailing_zeros()}%"
}

// People count both ends, so this gives the last day and not the one after it.
pub fn days(period: Period) -> Text {
  last = period.until.plus_days(-1) else panic("a period ends after it begins")
  if last == period.from { "{last}" } else { "{period.from} to {last}" }
}

// For each of these periods, says what it costs and why, and what has been billed for it before.
pub fn reasons_for(
  subjects: [Subject],
  charges: [Charge],
  documents: [Document],
) -> Map<Subject, List<Text>> {
  not_due: List<Text> = ["No such period is due under the current agreements, so it costs 0.00"]
  var reasons = Map.of(subjects, subject => (copy subject, copy not_due))
  for charge in charges {
    if reasons.has(charge.subject) { reasons[charge.subject] = describe_charge(charge) }
  }

  for document in documents {
    for line in document.lines {
      edit known = reasons.get(document.subject_of(line)) else continue
      known.push("Already {past_tense(document.kind)} {money(line.amount)} on {document.label()}")
    }
  }

  reasons
}

table past_tense(kind: Kind) -> Str {
  :invoice     => "invoiced"
  :credit_note => "credited"
}

fn describe_charge(charge: Charge) -> List<Text> {
  if charge.spans is [whole] {
    return ["{describe_status(whole.status)}, for the whole period"]
  }

  length = time.days_between(charge.subject.period.from, charge.subject.period.until)
  var reasons = charge.spans.map(span => {
    dates = Period {
      from: Date.from_day_number(span.from),
      until: Date.from_day_number(span.until),
    }

    "{describe_status(span.status)}, for {span.until - span.from} of {length} days ({days(dates)})"
  })

  reasons.push("By the day, the period costs {money(charge.amount)}")
  reasons
}

fn describe_status(status: Status) -> Text {
  match status {
    :not_started => "Not started"
    :active(plan) => "{plan.name} at {money(plan.price)}"
    :paused => "Paused"
    :cancelled => "Cancelled"
  }
}
