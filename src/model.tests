// Plays out a firm's edits and runs, and compares the documents' files with a slow model. The model
// walks the calendar a day at a time, and calls none of the program's code.
import time { Date }
import server/scenarios { read_file, run_command, write_file }
import ./main
import ./printed {
  DayPlan, Item, Printed, TaxRate, TaxRow, read_cents, read_document, read_tax_row,
}
import ./run_helpers { previewed }

// Days since 2019-12-01, which cover a leap day and two other Februaries.
type Day = Int where 0 <= it <= 900
type Cents = Int where 0 <= it <= 99_999_999_999

table Customer | id: Str {
  ann          | "ann"
  bob          | "bob"
}

table Cycle | months: Int | word: Str {
  month     | 1           | "monthly"
  quarter   | 3           | "quarterly"
  year      | 12          | "yearly"
}

table Renewal | month: Int | day: Int {
  first       | 1          | 1
  middle      | 11         | 15
  leap_day    | 2          | 29
  thirtieth   | 4          | 30
  last        | 8          | 31
}

type Event = change(Cents) | pause_or_resume | cancel

type MonthIndex = Int where 0 <= it <= 27
type DaysEarly = Int where 0 <= it <= 3

// A start near the end of a month has its own case, since those are the awkward billing days.
type Start = month_end(MonthIndex, DaysEarly) | on(Day)

data Deal {
  customer: Customer,
  cycle: Cycle,
  renewal: Renewal?,  // If there's none, the start is the billing day.
  start: Start,
  price: Cents,
  events: List<(u8, Event)> = [],  // Each is some days after the start. They're in no order.
  is_start_at_bottom: Bool,
}

type Slot = Int where 0 <= it <= 2
type Wait = Int where 0 <= it <= 70

type Edit =
  | agree(Slot, Deal)  // This may rewrite an agreement that has been billed.
  | enter(Slot, u8, Event)
  | remove(Slot)

type Edits = List<Edit> where it.size <= 4

table TaxName | word: Str {
  vat         | "VAT"
  eco         | "eco"
}

type Thousandths = Int where 0 <= it <= 100_000

// A rate that's none is 20%, so that two often agree. Of two on one day, only the last is written.
type RateLines = List<(Start, Thousandths?)> where 1 <= it.size <= 4

// The firm's taxes, and the `taxed` line under each heading.
data Regime { rates: [RateLines; 2], firm: TaxName, customers: [TaxName?; 2], deals: [TaxName?; 3] }

// The days allowed for payment.
type Terms = Int where 0 <= it <= 365

type BankAccounts = List<u8> where it.size <= 3

// The `terms` line under each heading, and a bank account's number for each of the `pay` lines.
data Payment {
  firm: Terms? = none,
  customers: [Terms?; 2] = [none, none],
  bank_accounts: BankAccounts = [],
}

// The options that a run is given.
data Consent { credit_removed: Bool = false, allow_old: Bool = false }

// What happens between one run and the next.
data Step { edits: Edits, days: Wait, consent: Consent }

const first_day = 18_231

fn date_of(day: Int) -> Date { Date.from_day_number(first_day + day) }

fn Start.day(self) -> Int {
  match self {
    :on(day) => day
    :month_end(month, days_early) => {
      next_month = Date { year: 2020 + month / 12, month: month % 12 + 1, day: 1 }
      next_month.day_number() - first_day - 1 - days_early
    }
  }
}

// `position` is where the event is in its deal's list, and so in the file.
data Entry { day: Int, position: Int, event: Event }

// Returns the events in order, up to the first cancellation.
fn Deal.timeline(self) -> List<Entry> {
  var entries = List<Entry>()
  for position, (after, event) in @events {
    entries.push(Entry { day: @start.day() + after, position, event })
  }

  entries.sort_by(entry => (entry.day, entry.position))
  if entries.find_where(entry => entry.event is :cancel) is some(at) { entries.truncate(at + 1) }
  entries
}

fn amount_text(cents: Int) -> Text { "{cents / 100}.{(cents % 100).zero_pad(2)}" }

// The lines are written in the order in which they were entered, so a late one is at the bottom.
fn Deal.written(self, slot: Int, tax: TaxName?) -> Text {
  var heading = "agreement deal{slot} {@cycle.word}"
  if @renewal is some(renewal) {
    heading.add(" renewing 2020-{renewal.month.zero_pad(2)}-{renewal.day.zero_pad(2)}")
  }

  var lines: List<Text> = List.filled(@events.size, ""), is_paused = false
  for entry in @timeline() {
    if entry.event is :pause_or_resume { is_paused = not is_paused }
    lines[entry.position] = "{date_of(entry.day)} " + match entry.event {
      :change(price) => "change Plan{entry.position} at {amount_text(price)}"
      :pause_or_resume => if is_paused { "pause" } else { "resume" }
      :cancel => "cancel"
    }
  }

  // The start has to be above any other line with its date.
  start = "{date_of(@start.day())} start First at {amount_text(@price)}"
  lowest = @events.find_where(pair => pair.0 == 0) else lines.size
  lines.insert(if @is_start_at_bottom { lowest } else { 0 }, start)
  "{heading}\n{taxed_line(tax)}{lines.join("\n")}\n"
}

fn Deal.renews_on(self, day: Int) -> Bool {
  (date, start) = (date_of(day), date_of(@start.day()))
  month: Int = @renewal?.month else start.month
  billing_day: Int = @renewal?.day else start.day
  is_end_of_month = date_of(day + 1).day == 1
  (date.month - month) % @cycle.months == 0
    and (date.day == billing_day or (is_end_of_month and date.day < billing_day))
}

// Returns a plan for each of the days from `from` up to, but not including, `until`.
fn Deal.plans(self, from: Int, until: Int) -> List<DayPlan> {
  timeline = @timeline()
  List.filled_by(until - from, offset => {
    day = from + offset
    if day < @start.day() { return DayPlan { name: "Not started" } }
    var plan = DayPlan { name: "First", price: @price }, is_paused = false
    for entry in timeline {
      if entry.day > day { break }
      match entry.event {
        :change(price) => plan = DayPlan { name: "Plan{entry.position}", price }
        :pause_or_resume => is_paused = not is_paused
        :cancel => return DayPlan { name: "Cancelled" }
      }
    }

    if is_paused { DayPlan { name: "Paused" } } else { plan }
  })
}

fn cost_of(plans: [DayPlan]) -> Int {
  (2 * plans.sum(plan => plan.price) + plans.size) / (2 * plans.size)
}

// One period of one agreement. Both `first` and `last` are included.
data DealPeriod { customer: Text, agreement: Text, first: Date, last: Date }

fn Regime.rates_by_day(self, name: TaxName) -> Map<Int, Int> {
  Map.of(@rates[Int(name)], ((start, rate)) => (start.day(), Int(rate else 20_000)))
}

fn Regime.rate_on(self, due_day: Int, slot: Int, customer: Customer) -> TaxRate? {
  name = @deals[slot] else @customers[Int(customer)] else @firm
  rates = @rates_by_day(name)
  for day in reverse 0..due_day + 1 {
    if rates.get(day) is some(thousandths) { return TaxRate { name: name.word, thousandths } }
  }

  none
}

data Due { plans: List<DayPlan>, rate: TaxRate? }

fn Due.tax(self) -> Int {
  exact = cost_of(@plans) * (@rate?.thousandths else 0)
  exact / 100_000 + if exact % 100_000 >= 50_000 { 1 } else { 0 }
}

// Returns each period that has come due.
fn due_periods(deals: Map<Int, Deal>, regime: Regime?, today: Int) -> Map<DealPeriod, Due> {
  var periods = Map<DealPeriod, Due>()
  for slot, deal in deals {
    var from = deal.start.day()
    if today < from { continue }
    while not deal.renews_on(from) { from -= 1 }
    while from <= today {
      var until = from + 1
      while not deal.renews_on(until) { until += 1 }
      (first, last) = (date_of(from), date_of(until - 1))
      period = DealPeriod { customer: deal.customer.id, agreement: "deal{slot}", first, last }
      rate = regime?.rate_on(max(from, deal.start.day()), slot, deal.customer)
      periods[period] = Due { plans: deal.plans(from, until), rate }
      from = until
    }
  }

  periods
}

fn taxed_line(name: TaxName?) -> Text { name.map(known => "taxed {known.word}\n") else "" }

fn terms_line(days: Terms?) -> Text { days.map(known => "terms {known}\n") else "" }

fn agreements_text(deals: Map<Int, Deal>, regime: Regime?, payment: Payment) -> Text {
  var text = "firm Northwind\n{taxed_line(regime?.firm)}{terms_line(payment.firm)}"
  for number in payment.bank_accounts { text.add("pay Account {number}\n") }
  text.add("currency EUR\n")
  for customer in Customer.all {
    // Once they have no agreements, Ann stays in the file and Bob is deleted from it.
    if customer is :bob and not deals.any((_, deal) => deal.customer is :bob) { continue }
    text.add("customer {customer.id} Someone\n{terms_line(payment.customers[Int(customer)])}")
    if regime is some(taxes) { text.add(taxed_line(taxes.customers[Int(customer)])) }
    for slot, deal in deals {
      if deal.customer != customer { continue }
      text.add(deal.written(slot, if regime is some(taxes) { taxes.deals[slot] } else { none }))
    }
  }

  taxes = regime else return text
  for name in TaxName.all {
    text.add("tax {name.word}\n")
    for day, rate in taxes.rates_by_day(name) {
      text.add("{date_of(day)} rate {rate / 1000}.{(rate % 1000).zero_pad(3)}\n")
    }
  }

  text
}

// Reads files until a number is missing, so a gap in the numbers would make a total wrong.
fn documents(prefix: Str) -> List<Text> {
  var texts = List<Text>()
  while read_file("issued/{prefix}-{(texts.size + 1).zero_pad(6)}.txt") is some(text) {
    texts.push(text)
  }

  texts
}

fn period_of(document: Printed, item: Item) -> DealPeriod {
  DealPeriod {
    customer: document.customer,
    agreement: item.agreement,
    first: item.first,
    last: item.last,
  }
}

// Adds up the lines for each tax and rate, in the order in which they're to be shown.
fn rows_of(items: [Item]) -> List<TaxRow> {
  rows = items.group_by(item => item.rate).map((rate, group) => {
    TaxRow { rate, amount: group.sum(item => item.amount), tax: group.sum(item => item.tax) }
  })

  rows.sorted_by(row => (row.rate?.name else "~", row.rate?.thousandths else 0))
}

fn items_by_period(documents: [Printed]) -> Map<DealPeriod, List<Item>> {
  var items = Map<DealPeriod, List<Item>>()
  for document in documents {
    for item in document.items {
      items.get_or_insert(period_of(document, item), []).push(item)
    }
  }

  items
}

// A period that was billed wrongly gets one line, for the difference. If its tax has changed, it
// gets two, which both say so. No other period gets any.
fn check_lines(issued: [Printed], earlier: [Printed], due: Map<DealPeriod, Due>) {
  (lines, billed) = (items_by_period(issued), items_by_period(earlier))
  for period in Set.of(due.keys() + billed.keys() + lines.keys()) {
    standing = rows_of(billed.get(period) else []).filter(row => row.amount != 0 or row.tax != 0)
    expect standing.size <= 1
    nothing = TaxRow { rate: none, amount: 0, tax: 0 }
    was = standing.first() else nothing
    now = due.get(period).map(each => {
      TaxRow { rate: each.rate, amount: cost_of(each.plans), tax: each.tax() }
    }) else nothing

    is_retaxed = was.amount > 0 and now.amount > 0 and was.rate != now.rate
    expected: List<TaxRow> = if is_retaxed {
      [now, TaxRow { rate: was.rate, amount: -was.amount, tax: -was.tax }]
    } else if now.amount != was.amount {
      rate = if now.amount > 0 { now.rate } else { was.rate }
      [TaxRow { rate, amount: now.amount - was.amount, tax: now.tax - was.tax }]
    } else {
      []
    }

    items = lines.get(period) else []
    expect items.flat_map(item => rows_of([item])) == expected
    for item in items {
      expect item.tax_change() == if is_retaxed { some((was.rate, now.rate)) } else { none }
    }
  }
}

fn check_foot(document: Printed) {
  expect document.total == document.items.sum(item => item.amount + item.tax)
  if document.items.all(item => item.rate is none) {
    expect document.foot == []
    return
  }

  sign = document.total.sign()
  ["Subtotal", subtotal] = document.foot[0].words().list() else panic("it has no subtotal")
  expect sign * read_cents(subtotal) == document.items.sum(item => item.amount)
  rows = document.foot[1..].map(line => read_tax_row(line))
  expect rows.map(row => TaxRow { rate: row.rate, amount: sign * row.amount, tax: sign * row.tax })
    == rows_of(document.items)
}

fn check_closing(document: Printed, payment: Payment, today: Int) {
  var expected = List<Text>()
  if document.label.starts_with("INV-") {
    customer = Customer.from_name(document.customer) else panic("no such customer")
    if (payment.customers[Int(customer)] else payment.firm) is some(days) {
      expected.push("Payment is due by {date_of(today + days)}.")
    }

    for at, number in payment.bank_accounts {
      expected.push("{if at == 0 { "Pay:  " } else { "      " }}Account {number}")
    }
  }

  expect document.closing == expected
}

fn check_return(issued: [Printed], from: Date, to: Date) {
  result = run_command("tax --from {from} --to {to}")
  if issued.is_empty() {
    expect result.exit_code == 1 and result.stdout == ""
    expect result.stderr.contains("there's no history.json here")
    return
  }

  expect result.exit_code == 0
  lines = result.stdout.lines().map(line => copy line)
  items = issued.filter(each => from <= each.date <= to).flat_map(each => copy each.items)
  if items.is_empty() {
    expect lines == ["No documents from {from} to {to}."]
    return
  }

  expect lines[..lines.size - 1].map(line => read_tax_row(line)) == rows_of(items)
  ["Total", "tax", "EUR", total] = lines[lines.size - 1].words().list() else panic("no total")
  expect read_cents(total) == items.sum(item => item.tax)
}

fn check_explanation(
  period: DealPeriod,
  item: Item,
  earlier: [Printed],
  due: Map<DealPeriod, Due>,
) {
  // The customer can work the amount out from the explanation alone.
  said = item.explanation()
  expect said.cost == if said.plans.is_empty() { 0 } else { cost_of(said.plans) }
  expect item.amount == said.cost - said.earlier.sum(pair => pair.1)

  // And what it says is true, of each day and of each earlier document. After a change of tax,
  // the days are only on the invoice, and the earlier documents only on the credit note.
  is_retaxed = item.tax_change() is not none
  expect said.plans
    == if is_retaxed and item.amount < 0 { [] } else { due.get(period)?.plans else [] }
  var billed = List<(Text, Int)>()
  for document in earlier {
    for other in document.items {
      if period_of(document, other) == period { billed.push((document.label, other.amount)) }
    }
  }

  expect said.earlier.sorted() == if is_retaxed and item.amount > 0 { [] } else { billed.sorted() }
}

// Returns the words that a run has to say in place of issuing these, or none if it may go ahead.
fn objections(drafts: [Printed], deals: Map<Int, Deal>, today: Int, given: Consent) -> Set<Text> {
  var said = Set<Text>(), earliest = Map<Text, Date>()
  for document in drafts {
    for item in document.items {
      name = "{document.customer}/{item.agreement}"
      if not deals.any((slot, deal) => name == "{deal.customer.id}/deal{slot}") {
        if not given.credit_removed { said.extend([name, "--credit-removed"]) }
      } else if item.last < date_of(today - 180) and not given.allow_old {
        earliest[name] = min(item.first, earliest.get(name) else item.first)
      }
    }
  }

  for name, first in earliest { said.extend(["{name}@{first}", "--allow-old"]) }
  said
}

// Picks out the options and the agreements that a message names, each with any date that it has.
fn objections_in(message: Str) -> Set<Text> {
  words = message.replace(" from ", "@").words().map(word => copy word.trim_chars(ascii_set(",.`")))
  Set.of(words.filter(word => word.contains("/") or word.starts_with("--")))
}

// Runs `issue` with the options that are given, and if that's refused, again with those it lacked.
fn issue(drafts: [Printed], deals: Map<Int, Deal>, today: Int, given: Consent) {
  var command = "issue --today {date_of(today)}"
  if given.credit_removed { command.add(" --credit-removed") }
  if given.allow_old { command.add(" --allow-old") }

  history = read_file("history.json")
  result = run_command(command)
  expected = objections(drafts, deals, today, given)
  expect objections_in(result.stderr) == expected
  expect result.exit_code == if expected.is_empty() { 0 } else { 1 }
  if expected.is_empty() { return }

  expect result.stdout == "" and read_file("history.json") == history
  issue(drafts, deals, today, Consent {
    credit_removed: given.credit_removed or expected.has("--credit-removed"),
    allow_old: given.allow_old or expected.has("--allow-old"),
  })
}

fn run_and_compare(
  deals: Map<Int, Deal>,
  regime: Regime?,
  payment: Payment,
  today: Int,
  given: Consent,
) {
  (old_invoices, old_credit_notes) = (documents("INV"), documents("CRN"))
  write_file("agreements.txt", agreements_text(deals, regime, payment))
  preview = run_command("preview --today {date_of(today)}")
  expect preview.exit_code == 0
  drafts = previewed(preview.stdout).map(text => read_document(text))
  expect objections_in(preview.stderr) == objections(drafts, deals, today, Consent {})

  issue(drafts, deals, today, given)
  expect run_command("issue --today {date_of(today)}").stdout.starts_with("Nothing to issue")

  (invoices, credit_notes) = (documents("INV"), documents("CRN"))
  expect invoices[..old_invoices.size] == old_invoices
  expect credit_notes[..old_credit_notes.size] == old_credit_notes

  new_texts = invoices[old_invoices.size..] + credit_notes[old_credit_notes.size..]
  expect previewed(preview.stdout).sorted() == new_texts.sorted()

  issued = new_texts.map(text => read_document(text))
  earlier = (old_invoices + old_credit_notes).map(text => read_document(text))
  due = due_periods(deals, regime, today)
  check_lines(issued, earlier, due)
  for document in issued {
    for item in document.items {
      check_explanation(period_of(document, item), item, earlier, due)
    }

    expect document.date == date_of(today)
    check_foot(document)
    check_closing(document, payment, today)
    expect issued.count(other => {
      other.customer == document.customer and other.total.sign() == document.total.sign()
    }) == 1
  }

  for customer in Customer.all {
    theirs = (earlier + issued).filter(document => document.customer == customer.id)
    charges = due.filter_map((period, each) => {
      if period.customer == customer.id { cost_of(each.plans) + each.tax() } else { none }
    })

    expect theirs.sum(document => document.total) == charges.sum()
  }
}

// The bound keeps the last run before the simulated machine's own date.
type Steps = List<Step> where it.size <= 12

// Each regime is in the file for two runs, and the last one stays. The payments take turns.
fn play(first: [Deal; 3], steps: Steps, regimes: [Regime?], payments: [Payment]) {
  scenarios.run(main.main, autostart: false, () => {
    var deals = Map<Int, Deal>(), today = first[0].start.day()
    var run_days: List<Int> = [today]
    for slot, deal in first { deals[slot] = deal }
    run_and_compare(deals, regimes[0], payments[0], today, Consent {})
    for step in steps {
      for change in step.edits {
        match change {
          :agree(slot, deal) => deals[slot] = deal
          :enter(slot, after, event) => if edit deals.get(slot) is some(deal) {
            deal.events.push((after, event))
          }
          :remove(slot) => _ = deals.swap_remove(slot)
        }
      }

      today += step.days
      regime = regimes[min(run_days.size / 2, regimes.size - 1)]
      run_and_compare(deals, regime, payments[run_days.size % payments.size], today, step.consent)
      run_days.push(today)
    }

    issued = (documents("INV") + documents("CRN")).map(text => read_document(text))
    middle = run_days[run_days.size / 2]
    for (from, to) in [(run_days[0], middle), (middle + 1, today + 1), (0, today)] {
      check_return(issued, date_of(from), date_of(to))
    }
  })
}

test "each line of each document matches a day-by-day model" (first: [Deal; 3], steps: Steps)
    with scenarios {
  set_time_limit(120s)
  play(first, steps, [none], [Payment {}])
}

test "so does each line's tax, each row and the return, as the taxes are edited" (
  first: [Deal; 3],
  steps: Steps,
  regimes: [Regime?; 5],
) with scenarios {
  set_time_limit(120s)
  play(first, steps, regimes, [Payment {}])
}

// The model's amounts take no account of the payments, so they mustn't change any.
test "so do each invoice's due date and payment details, as those are edited" (
  first: [Deal; 3],
  steps: Steps,
  regimes: [Regime?; 2],
  payments: [Payment; 4],
) with scenarios {
  set_time_limit(120s)
  play(first, steps, regimes, payments)
}
