// What the firm has agreed with its customers.
import ./calendar { InputDate, Schedule }

pub type Money = Decimal(2)

// The limit keeps every total far from overflowing.
pub const max_price: Money = 999_999_999.99
pub type Price = Money where 0 <= it <= max_price

// The price is for one whole period.
pub data Plan { name: Text, price: Price }

pub type Status = not_started | active(Plan) | paused | cancelled

// The status applies from `date` until the next change. Of two on one date, the second wins.
pub data Change { date: InputDate, status: Status }

pub spec fn status_on(changes: [Change], day: Int) -> Status {
  latest = changes.last() else return :not_started
  if latest.date.day_number() > day { return status_on(changes[..changes.size - 1], day) }
  latest.status
}

// The first change is the agreement's start.
pub type Timeline = List<Change>
  where it.size > 0 and every i in 1..it.size { it[i - 1].date <= it[i].date }

pub type Thousandths = Decimal(3)
pub type Percent = Thousandths where 0 <= it <= 100

// The percentage applies from `date` until the tax's next change.
pub data RateChange { date: InputDate, percent: Percent }

// The changes are in any order.
pub data Tax { name: Text, changes: List<RateChange> = [] }

// `tax` is none if the firm has no taxes.
pub data Agreement {
  customer: Text,
  id: Text,
  schedule: Schedule,
  changes: Timeline,
  tax: Tax? = none,
}

// The firm or a customer, as a document shows it.
pub data Party { name: Text, address: List<Text> = [] }

// The calendar days from an invoice's date to its due date.
pub type Terms = Int where 0 <= it <= 365

// The heading that a line of the file is under.
pub type Section = top | firm | customer(Text) | agreement(customer: Text, id: Text) | tax(Text)

// The whole file of agreements. `customers` is keyed by id, and has every agreement's customer.
// `terms` has the firm and each customer that has terms of its own.
pub data Book {
  firm: Party,
  currency: Text,
  customers: Map<Text, Party>,
  agreements: List<Agreement>,
  terms: Map<Section, Terms>,
  payment_details: List<Text>,
}
