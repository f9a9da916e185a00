// Puts an agreement's dated lines in order, and works out the status that they give each day.
import ./agreements { Agreement, Change, Plan, Status, Tax, status_on }
import ./calendar { Frequency, InputDate, Schedule }
import ./problem { Mistake }

pub type Action = start(Plan) | change(Plan) | pause | resume | cancel
pub data Event { line: Int, date: InputDate, action: Action }

// An agreement as it's written, before its events are put in order and checked.
pub data WrittenAgreement {
  line: Int,
  customer: Text,
  id: Text,
  frequency: Frequency,
  renewal: InputDate?,
  events: List<Event> = [],
}

// What a line is about. Each topic is decided by its latest line, whatever the others say.
type Topic = plan | pausing | ending

spec fn Event.decides(self, topic: Topic, day: Int) -> Bool {
  own: Topic = match @action {
    :start(_) | :change(_) => :plan
    :pause | :resume => :pausing
    :cancel => :ending
  }

  own == topic and @date.day_number() <= day
}

// Returns the position of the latest line on a topic, by this day. Of two with one date, it's the
// lower. The lines may be in any order.
spec fn latest(events: [Event], topic: Topic, day: Int) -> Int? {
  claim match result {
    none => every event in events { not event.decides(topic, day) }
    some(at) => 0 <= at < events.size
      and events[at].decides(topic, day)
      and every i in 0..events.size {
        if events[i].decides(topic, day) {
          events[i].date < events[at].date or (events[i].date == events[at].date and i <= at)
        }
      }
  }

  lowest = events.last() else return none
  above = latest(events[..events.size - 1], topic, day)
  if not lowest.decides(topic, day) { return above }
  if above is some(at) and events[at].date > lowest.date { above } else { events.size - 1 }
}

spec fn latest_action(events: [Event], topic: Topic, day: Int) -> Action? {
  events[try latest(events, topic, day)].action
}

// What the lines say about a day, by the rules in README.md.
spec fn written_status(events: [Event], day: Int) -> Status {
  if latest_action(events, :ending, day) is not none { return :cancelled }
  if latest_action(events, :pausing, day) is some(:pause) { return :paused }
  match latest_action(events, :plan, day) {
    some(:start(plan)) | some(:change(plan)) => :active(plan)
    else => :not_started
  }
}

// A change that's entered late may be at the bottom, so the events are taken in order of date.
pub fn build_agreement(written: WrittenAgreement, tax: Tax?) -> Agreement {
  // Every day has the status that the lines give it, in whatever order they were written.
  claim if succeeds {
    every day: Int {
      status_on(result.changes, day) == written_status(written.events, day)
    }
  }

  claim if succeeds {
    result.customer == written.customer
      and result.id == written.id
      and result.schedule.frequency == written.frequency
      and result.tax == tax
  }

  // The agreement begins on the date of its `start`, which is its billing day unless it has
  // another.
  claim if succeeds {
    start = result.changes[0].date
    result.schedule.anchor == (written.renewal else start)
      and (any event in written.events { event.action is :start(_) and event.date == start })
      and every event in written.events { start <= event.date }
  }

  events = written.events.sorted_by(event => event.date)
  first = events.first()
    else fail Mistake { line: written.line, message: "the agreement has no `start` line" }
  :start(first_plan) = first.action
    else fail Mistake { line: first.line, message: "the agreement hasn't started by {first.date}" }

  var plan = copy first_plan, status = Status.active(first_plan)
  var changes: List<Change> = [Change { date: first.date, status }]
  for at in 1..events.size {
    invariant changes[changes.size - 1].status == status and status is not :not_started
    invariant if status is :active(current) { current == plan }
    invariant every day: Int { status_on(changes, day) == written_status(events[..at], day) }
    invariant every day: Int {
      if events[at - 1].date.day_number() <= day {
        status_on(changes, day) == status
          and latest_action(events[..at], :plan, day) is some(action)
          and (action == :start(plan) or action == :change(plan))
      }
    }

    event = events[at]
    proof next_line(events, at)
    if refusal(status, event.action) is some(message) {
      fail Mistake { line: event.line, message: "by {event.date}, {message}" }
    }

    if event.action is :change(new_plan) { plan = new_plan }
    next: Status = match event.action {
      :change(_) if status is :paused => :paused  // The new plan waits for `resume`.
      :start(_) | :change(_) | :resume => :active(plan)
      :pause => :paused
      :cancel => :cancelled
    }

    if next != status { changes.push(Change { date: event.date, status: next }) }
    status = next
  }

  prove every day: Int {
    written_status(events, day) == written_status(written.events, day)
  } by {
    order_is_ignored(events, written.events, :plan, day)
    order_is_ignored(events, written.events, :pausing, day)
    order_is_ignored(events, written.events, :ending, day)
  }

  schedule = Schedule { frequency: written.frequency, anchor: written.renewal else first.date }
  Agreement { customer: written.customer, id: written.id, schedule, changes, tax }
}

table refusal(status: Status, action: Action) -> Str? {
  :cancelled | _         => "the agreement has been cancelled"
  _          | :start(_) => "the agreement has already started"
  :paused    | :pause    => "the agreement is already paused"
  :active(_) | :resume   => "the agreement isn't paused"
  _          | _         => none
}

// Sorting by date doesn't change which line is the latest.
proof fn order_is_ignored(sorted: [Event], written: [Event], topic: Topic, day: Int) {
  require sorted.sorted((a, b) => a.date < b.date)
  require keeps_ties(sorted, written, (a, b) => a.date < b.date)
  claim latest_action(sorted, topic, day) == latest_action(written, topic, day)
}

// In order of date, each line takes over its topic from its own day on.
proof fn next_line(events: [Event], at: Int) {
  require 0 <= at < events.size, every i in 0..at { events[i].date <= events[at].date }
  claim every day: Int {
    every topic: Topic {
      latest_action(events[..at + 1], topic, day)
        == if events[at].decides(topic, day) {
          some(events[at].action)
        } else {
          latest_action(events[..at], topic, day)
        }
    }
  }
}
