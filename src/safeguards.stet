// Reasons to stop a run that would add up, but is probably a slip. What's issued can't be undone.
import time { Date }
import ./agreements { Book }
import ./history { Document, History, Line }
import ./problem { Problem }

// A line is old if its period's last day is more than this many days before the run's date.
const max_age_in_days = 180

// A mistyped year would otherwise invoice years in advance.
pub fn check_not_future(today: Date, real_date: Date) {
  claim fails == (today > real_date)

  if today > real_date {
    fail Problem { message: "{today} hasn't come yet, so it can only be previewed" }
  }
}

pub fn check_follows(history: History, book: Book, today: Date) {
  claim fails
    == (history.documents.last() is some(last)
      and (today < last.date or book.currency != last.currency))

  latest = history.documents.last() else return

  // Going back in time would credit the periods that have come due since.
  if today < latest.date {
    fail Problem {
      message: "{latest.label()} is dated {latest.date}, so a run can't be dated {today}",
    }
  }

  if book.currency != latest.currency {
    fail Problem {
      message: "{latest.label()} is in {latest.currency}, so the currency can't be {book.currency}",
    }
  }
}

spec fn is_agreed(customer: Str, id: Str, book: Book) -> Bool {
  any agreement in book.agreements { agreement.customer == customer and agreement.id == id }
}

// Each line of these documents is for an agreement that's in the file.
pub spec fn is_all_agreed(documents: [Document], book: Book) -> Bool {
  every document in documents {
    every line in document.lines { is_agreed(document.customer, line.agreement, book) }
  }
}

// The period's last day is more than 180 days ago. A removed agreement has its own safeguard.
spec fn needs_allow_old(customer: Str, line: Line, book: Book, today: Date) -> Bool {
  last_day = line.period.until.day_number() - 1
  today.day_number() - last_day > 180 and is_agreed(customer, line.agreement, book)
}

pub spec fn is_all_recent(documents: [Document], book: Book, today: Date) -> Bool {
  every document in documents {
    every line in document.lines { not needs_allow_old(document.customer, line, book, today) }
  }
}

// A customer's id, and the id of one of their agreements.
type AgreementKey = (Text, Text)

// The agreements that a run would only bill on request. `removed` has those that are no longer in
// the file. `old_since` has any other with an old line, and the first day of its earliest one.
pub type Doubts {
  pub readonly removed: Set<AgreementKey>,
  pub readonly old_since: Map<AgreementKey, Date>,
}

pub fn find_doubts(drafts: [Document], book: Book, today: Date) -> Doubts {
  claim result.removed.is_empty() == is_all_agreed(drafts, book)
  claim result.old_since.is_empty() == is_all_recent(drafts, book, today)

  current = Set.of(book.agreements.map(each => (copy each.customer, copy each.id)))
  var removed = Set<AgreementKey>(), old_since = Map<AgreementKey, Date>()
  for at, draft in drafts {
    invariant removed.is_empty() == is_all_agreed(drafts[..at], book)
    invariant old_since.is_empty() == is_all_recent(drafts[..at], book, today)

    for done, line in draft.lines {
      invariant removed.is_empty()
        == (is_all_agreed(drafts[..at], book) and every earlier in draft.lines[..done] {
          is_agreed(draft.customer, earlier.agreement, book)
        })

      invariant old_since.is_empty()
        == (is_all_recent(drafts[..at], book, today) and every earlier in draft.lines[..done] {
          not needs_allow_old(draft.customer, earlier, book, today)
        })

      key: AgreementKey = (draft.customer, line.agreement)
      age = time.days_between(line.period.until, today) + 1  // `until` is the day after its last.
      if not current.has(key) {
        removed.add(key)
      } else if age > max_age_in_days {
        edit first = old_since.get_or_insert(key, line.period.from)
        first = min(first, line.period.from)
      }
    }
  }

  Doubts { removed, old_since }
}

// Says all that would stop a run with these options, or returns none if it may go ahead.
pub fn Doubts.warning(self, credit_removed: Bool, allow_old: Bool) -> Text? {
  var warnings = List<Text>()
  if not @removed.is_empty() and not credit_removed { warnings.push(@removal_warning()) }
  if not @old_since.is_empty() and not allow_old { warnings.push(@age_warning()) }
  if warnings.is_empty() { none } else { warnings.join(" Also, ") }
}

fn Doubts.removal_warning(self) -> Text {
  names = Set.of(@removed.map(key => name_of(key))).keys()  // Ids with a slash can spell one name.
  "agreements.txt no longer has {names.join(", ")}. To end an agreement, put it back with a "
    + "`cancel` line. To credit all that it was ever billed, use `issue --credit-removed`."
}

fn Doubts.age_warning(self) -> Text {
  names = @old_since.map((key, first) => "{name_of(key)} from {first}")
  "this run would invoice or credit periods that ended more than {max_age_in_days} days before "
    + "its date: {names.join(", ")}. Check the agreements, and if they're right, use "
    + "`issue --allow-old`."
}

fn name_of(key: AgreementKey) -> Text { "{key.0}/{key.1}" }
