// Reasons to stop a run that would add up, but is probably a slip. What's issued can't be undone.
import time { Date }
import ./agreements { Book }
import ./history { Document, History, Line }
import ./problem { Problem }

// A line is old if its period's last day is more than this many days before the run's date.
const max_age_in_days = 180

// A mistyped year would otherwise invoice years in advance.
pub fn check_not_future(today: Date, real_date: Date) {
  claim fails == (today > real_date)

  if today > real_date {
    fail Problem { message: "{today} hasn't come yet, so it can only be previewed" }
  }
}

pub fn check_follows(history: History, book: Book, today: Date) {
  claim fails
    == (history.documents.last() is some(last)
      and (today < last.date or book.currency != last.currency))

  latest = history.documents.last() else return

  // Going back in time would credit the periods that have come due since.
  if today < latest.date {
    fail Problem {
      message: "{latest.label()} is dated {latest.date}, so a run can't be dated {today}",
    }
  }

  if book.currency != latest.currency {
    fail Problem {
      message: "{latest.label()} is in {latest.currency}, so the currency can't be {book.currency}",
    }
  }
}

spec fn is_agreed(customer: Str, id: Str, book: Book) -> Bool {
  any agreement in book.agreements { agreement.customer == customer and agreement.id == id }
}

// Each line of these documents is for an agreement that's in the file.
pub spec fn is_all_agreed(documents: [Document], book: Book) -> Bool {
  every document in documents {
    every line in document.lines { is_agreed(document.customer, line.agreement, book) }
  }
}

fn agreement_keys(book: Book) -> Set<(Text, Text)> {
  Set.of(book.agreements.map(each => (copy each.customer, copy each.id)))
}

// Returns "CUSTOMER/AGREEMENT" for each agreement that's on a draft but no longer in the file.
pub fn removed_agreements(drafts: [Document], book: Book) -> List<Text> {
  claim result.is_empty() == is_all_agreed(drafts, book)

  current = agreement_keys(book)

  var removed = Set<Text>()
  for at, draft in drafts {
    invariant removed.is_empty() == is_all_agreed(drafts[..at], book)

    for done, line in draft.lines {
      invariant removed.is_empty()
        == (is_all_agreed(drafts[..at], book) and every earlier in draft.lines[..done] {
          is_agreed(draft.customer, earlier.agreement, book)
        })

      if not current.has((draft.customer, line.agreement)) {
        removed.add("{draft.customer}/{line.agreement}")
      }
    }
  }

  removed.keys()
}

pub fn removal_warning(removed: [Text]) -> Text {
  "agreements.txt no longer has {removed.join(", ")}. To end an agreement, put it back with a "
    + "`cancel` line. To credit all that it was ever billed, use `issue --credit-removed`."
}

// The period's last day is more than 180 days ago. A removed agreement has its own safeguard.
spec fn needs_allow_old(customer: Str, line: Line, book: Book, today: Date) -> Bool {
  last_day = line.period.until.day_number() - 1
  today.day_number() - last_day > 180 and is_agreed(customer, line.agreement, book)
}

pub spec fn is_all_recent(documents: [Document], book: Book, today: Date) -> Bool {
  every document in documents {
    every line in document.lines { not needs_allow_old(document.customer, line, book, today) }
  }
}

// For each agreement that's in the file and has an old line on a draft, returns the first day of
// the earliest such period. The keys are the customer's id and the agreement's.
pub fn old_periods(drafts: [Document], book: Book, today: Date) -> Map<(Text, Text), Date> {
  claim result.is_empty() == is_all_recent(drafts, book, today)

  current = agreement_keys(book)

  var earliest = Map<(Text, Text), Date>()
  for at, draft in drafts {
    invariant earliest.is_empty() == is_all_recent(drafts[..at], book, today)

    for done, line in draft.lines {
      invariant earliest.is_empty()
        == (is_all_recent(drafts[..at], book, today) and every earlier in draft.lines[..done] {
          not needs_allow_old(draft.customer, earlier, book, today)
        })

      age = time.days_between(line.period.until, today) + 1  // `until` is the day after its last.
      if age > max_age_in_days and current.has((draft.customer, line.agreement)) {
        edit first = earliest.get_or_insert((draft.customer, line.agreement), line.period.from)
        first = min(first, line.period.from)
      }
    }
  }

  earliest
}

pub fn age_warning(earliest: Map<(Text, Text), Date>) -> Text {
  names = earliest.map(((customer, id), first) => "{customer}/{id} from {first}")
  "this run would invoice or credit periods that ended more than {max_age_in_days} days before "
    + "its date: {names.join(", ")}. Check the agreements, and if they're right, use "
    + "`issue --allow-old`."
}
