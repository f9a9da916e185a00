// Plays out a firm's edits and runs, and compares the documents' files with a slow model. The model
// walks the calendar a day at a time, and calls none of the program's code.
import time { Date }
import server/scenarios { read_file, run_command, write_file }
import ./main

// Days since 2019-12-01, which cover a leap day and two other Februaries.
type Day = Int where 0 <= it <= 900
type Cents = Int where 0 <= it <= 99_999_999_999

table Customer | id: Str {
  ann          | "ann"
  bob          | "bob"
}

table Cycle | months: Int | word: Str {
  month     | 1           | "monthly"
  quarter   | 3           | "quarterly"
  year      | 12          | "yearly"
}

table Renewal | month: Int | day: Int {
  first       | 1          | 1
  middle      | 11         | 15
  leap_day    | 2          | 29
  thirtieth   | 4          | 30
  last        | 8          | 31
}

type Event = change(Cents) | pause_or_resume | cancel

data Deal {
  customer: Customer,
  cycle: Cycle,
  renewal: Renewal,
  start: Day,
  price: Cents,
  events: List<(u8, Event)> = [],  // Each is some days after the start.
}

type Slot = Int where 0 <= it <= 2
type Wait = Int where 0 <= it <= 70

// A run follows each step.
type Step =
  | agree(Slot, Deal)  // This may rewrite an agreement that has been billed.
  | enter(Slot, u8, Event)
  | remove(Slot)
  | wait(days: Wait)

const first_day = 18_231

fn date_of(day: Int) -> Date { Date.from_day_number(first_day + day) }

// Returns the events in order, up to the first cancellation.
fn Deal.timeline(self) -> List<(Int, Event)> {
  var timeline = List<(Int, Event)>()
  for (after, event) in @events.sorted_by(pair => pair.0) {
    timeline.push((@start + after, event))
    if event is :cancel { break }
  }

  timeline
}

fn amount_text(cents: Int) -> Text { "{cents / 100}.{(cents % 100).zero_pad(2)}" }

fn Deal.written(self, slot: Int) -> Text {
  renewal = "2020-{@renewal.month.zero_pad(2)}-{@renewal.day.zero_pad(2)}"
  var text = "agreement deal{slot} {@cycle.word} renewing {renewal}\n", is_paused = false
  text.add("{date_of(@start)} start Plan at {amount_text(@price)}\n")
  for (day, event) in @timeline() {
    if event is :pause_or_resume { is_paused = not is_paused }
    text.add(match event {
      :change(price) => "{date_of(day)} change Plan at {amount_text(price)}\n"
      :pause_or_resume => "{date_of(day)} {if is_paused { "pause" } else { "resume" }}\n"
      :cancel => "{date_of(day)} cancel\n"
    })
  }

  text
}

fn Deal.renews_on(self, day: Int) -> Bool {
  date = date_of(day)
  is_end_of_month = date_of(day + 1).day == 1
  (date.month - @renewal.month) % @cycle.months == 0
    and (date.day == @renewal.day or (is_end_of_month and date.day < @renewal.day))
}

fn Deal.price_on(self, day: Int) -> Int {
  var price: Int = @price, is_paused = false
  for (since, event) in @timeline() {
    if since > day { break }
    match event {
      :change(new_price) => price = new_price
      :pause_or_resume => is_paused = not is_paused
      :cancel => return 0
    }
  }

  if day < @start or is_paused { 0 } else { price }
}

fn Deal.charges_through(self, today: Int) -> Int {
  if today < @start { return 0 }
  var day: Int = @start, total = 0
  while not @renews_on(day) { day -= 1 }
  while day <= today {
    var sum = 0, length = 0
    while length == 0 or not @renews_on(day) {
      (sum, length, day) = (sum + @price_on(day), length + 1, day + 1)
    }

    total += (2 * sum + length) / (2 * length)
  }

  total
}

fn agreements_text(deals: Map<Int, Deal>) -> Text {
  var text = "firm Northwind\ncurrency EUR\n"
  for customer in Customer.all {
    text.add("customer {customer.id} Someone\n")
    for slot, deal in deals {
      if deal.customer == customer { text.add(deal.written(slot)) }
    }
  }

  text
}

// Reads files until a number is missing, so a gap in the numbers would make a total wrong.
fn documents(prefix: Str) -> List<Text> {
  var texts = List<Text>()
  while read_file("issued/{prefix}-{(texts.size + 1).zero_pad(6)}.txt") is some(text) {
    texts.push(text)
  }

  texts
}

// Adds up the totals that are printed at the foot of a customer's documents.
fn printed_total(texts: [Text], customer: Customer) -> Int {
  texts.filter(text => text.contains("Ref:  {customer.id}\n")).sum(text => {
    total = text.words().last() else panic("the document is empty")
    total.replace(",", "").replace(".", "").to_int() else panic("{total} isn't an amount")
  })
}

fn run_and_compare(deals: Map<Int, Deal>, today: Int) {
  (old_invoices, old_credit_notes) = (documents("INV"), documents("CRN"))
  write_file("agreements.txt", agreements_text(deals))
  expect run_command("issue --credit-removed --today {date_of(today)}").exit_code == 0
  expect run_command("issue --today {date_of(today)}").stdout.starts_with("Nothing to issue")

  (invoices, credit_notes) = (documents("INV"), documents("CRN"))
  expect invoices[..old_invoices.size] == old_invoices
  expect credit_notes[..old_credit_notes.size] == old_credit_notes
  for customer in Customer.all {
    theirs = deals.values().filter(deal => deal.customer == customer)
    expect printed_total(invoices, customer) - printed_total(credit_notes, customer)
      == theirs.sum(deal => deal.charges_through(today))
  }
}

// The bound keeps the last run before the simulated machine's own date.
type Steps = List<Step> where it.size <= 12

test "invoices minus credit notes match a day-by-day model" (first: Deal, steps: Steps)
    with scenarios {
  set_time_limit(120s)
  scenarios.run(main.main, autostart: false, () => {
    var deals = Map<Int, Deal>(), today: Int = first.start
    deals[0] = first
    run_and_compare(deals, today)
    for step in steps {
      match step {
        :agree(slot, deal) => deals[slot] = deal
        :enter(slot, after, event) => if edit deals.get(slot) is some(deal) {
          deal.events.push((after, event))
        }
        :remove(slot) => _ = deals.swap_remove(slot)
        :wait(days) => today += days
      }

      run_and_compare(deals, today)
    }
  })
}
