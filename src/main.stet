// The command line. It works on the files in the current folder. The claims about the whole program
// are at the bottom, since they have to be in this file.
import cli
import io
import system
import time { Date }
import zone
import ./billing
import ./calendar { InputDate }
import ./explain
import ./folder
import ./history { Document, History }
import ./history_file
import ./pricing
import ./problem { Problem }
import ./render
import ./safeguards

// Issues the invoices and credit notes that are due under agreements.txt, in the current folder.
data Options {
  today: InputDate?,  // act as if this were today's date
  command: Command,
}

type Command =
  | preview              // show and explain what would be issued, and change nothing
  | issue(IssueOptions)  // issue it, to history.json and to a file for each document in issued/
  | tax(TaxOptions)      // add up the tax on the documents that are dated in a range

data IssueOptions {
  credit_removed: Bool,  // credit in full any agreement that's no longer in agreements.txt
  allow_old: Bool,       // invoice or credit periods that ended more than 180 days ago
}

data TaxOptions {
  from: Date,  // the range's first day
  to: Date,    // its last day
} where from <= to, "--from is after --to"

Options is cli.Cli { today as "--today DATE", command as "COMMAND" }
TaxOptions is cli.Cli { from as "--from DATE", to as "--to DATE" }

fn main() -> u8 {
  // So what `issue` claims of its success holds whenever that command exits with 0.
  claim if result == 0 { not was_asked_to_issue() or issue returned _ }
  claim if result == 0 { not was_asked_for_return() or history_file.decode returned _ }

  options = cli.read<Options>("invoices") catch e { return cli.report(e) }
  run(options) catch e {
    message = match e {
      Problem(problem) => problem.message
      io.Error(error) => "{error.unquoted()}"
      zone.UnknownZone(_) => "this machine's time zone is unknown, so check TZ"
      billing.ImpossibleTotal(total) => {
        subject = total.subject
        period = "{subject.customer} {subject.agreement}, {explain.days(subject.period)}"
        history_file.damaged("its total for {period} is impossible").message
      }
    }

    return io.report(1, "invoices: {system.unquoted_line(message)}")
  }

  0
}

fn run(options: Options) {
  match options.command {
    :preview => preview(options.today else local_date())
    :issue(issue_options) => issue(options.today else local_date(), issue_options)
    :tax(range) => print_tax_return(range.from, range.to)
  }
}

fn local_date() -> InputDate {
  date = zone.local(system.time_zone()).to_local(Clock.now()).date
  InputDate.of(date) else fail Problem { message: "the clock says that it's {date}" }
}

// The history as it would be after a run. Its first `issued_before` documents are the saved ones.
data Outcome { history: History, issued_before: Size, doubts: safeguards.Doubts }

fn Outcome.new_documents(self) -> [Document] { @history.documents[@issued_before..] }

// A preview and a real run both decide here, so they can't differ, whatever the run's options.
fn work_out(today: InputDate) -> Outcome {
  claim never uses Env

  book = folder.load_agreements()
  var history = folder.load_history(if_missing: :start_empty)
  safeguards.check_follows(history, book, today)
  issued_before = history.documents.size
  billing.catch_up(edit history, book, today)
  doubts = safeguards.find_doubts(history.documents[issued_before..], book, today)
  Outcome { history, issued_before, doubts }
}

fn preview(today: InputDate) {
  claim never uses files except [files.read]

  outcome = work_out(today)
  io.write_stdout(render.preview(outcome.new_documents(), today))
  if outcome.doubts.warning(credit_removed: false, allow_old: false) is some(warning) {
    io.print_error("invoices: {warning}")
  }
}

fn issue(today: InputDate, options: IssueOptions) {
  // A run can't report success and leave something unbilled. `filed` is the saved history.
  claim if succeeds {
    last folder.load_agreements returned book
      and last folder.write_missing_documents(filed, _) returned _
      and billing.is_up_to_date(filed.documents, book.agreements, today)
  }

  // A save is refused if the history has changed since the turn began, so it's read after that.
  claim before folder.load_history { folder.lock returned _ }

  safeguards.check_not_future(today, local_date())
  turn = folder.lock()
  outcome = work_out(today)
  if outcome.doubts.warning(options.credit_removed, options.allow_old) is some(message) {
    fail Problem { message }
  }

  if not outcome.new_documents().is_empty() { folder.save_history(outcome.history, turn) }
  report_and_write_files(outcome, turn) catch e {
    fail Problem {
      message: "{e.unquoted()}. What was due has been issued. Run this again to write its files.",
    }
  }

  io.write_stdout(render.issued(outcome.new_documents(), today))
}

// The report comes first. If a run is cut off before it has named a document, that document still
// has no file, and so the next run names it.
fn report_and_write_files(outcome: Outcome, turn: folder.Turn) {
  missing = folder.missing_files(outcome.history.documents[..outcome.issued_before], turn)
  io.write_stdout(render.listing(missing, outcome.new_documents()))
  folder.write_missing_documents(outcome.history, turn)
}

fn print_tax_return(from: Date, to: Date) {
  claim never uses files except [files.read]
  claim folder.load_agreements never called

  history = folder.load_history(if_missing: :refuse_return)
  io.write_stdout(render.tax_return(history.documents, from, to))
}

// ---- What a saved history holds ----

// A history is only saved if it has all that was issued before, and adds up to the charges.
claim before folder.save_history(now, _) {
  last folder.load_history returned was and was.documents.is_prefix_of(now.documents)
}

claim before folder.save_history(now, _) {
  last pricing.charges_through returned charges and billing.is_settled(charges, now.documents)
}

// It's then right for the agreements that were read and the run's date, and it wasn't before.
claim before folder.save_history(now, _) {
  last folder.load_agreements returned book
    and last folder.load_history returned was
    and last work_out(today) returned _
    and billing.is_up_to_date(now.documents, book.agreements, today)
    and not billing.is_up_to_date(was.documents, book.agreements, today)
}

// Each new document has the right heading, due date and payment details.
claim before folder.save_history(now, _) {
  last folder.load_agreements returned book
    and last folder.load_history returned was
    and last work_out(today) returned _
    and every at in was.documents.size..now.documents.size {
      billing.has_right_heading(now.documents[at], book, today)
        and billing.has_right_payment(now.documents[at], book)
    }
}

// The harm to rule out: a demand to pay a credit note, or an invoice that's overdue as it's issued
// or needn't be paid within a year.
claim before folder.save_history(now, _) {
  last folder.load_history returned was and every at in was.documents.size..now.documents.size {
    document = now.documents[at]
    if document.due_date is some(due) {
      document.kind is :invoice and 0 <= time.days_between(document.date, due) <= 365
    }
  }
}

// ---- The run's date ----

// The run's date is the one on the command line, or else the machine's.
claim before work_out(today) {
  last cli.read<Options>(_, _, _, _, _) returned options
    and (options.today == today or (options.today is none and local_date returned today))
}

// Nothing is issued for a date that hasn't come, or that's before the latest document's.
claim before folder.save_history(_, _) {
  last work_out(today) returned _
    and last local_date returned real_date
    and last folder.load_history returned was
    and today <= real_date
    and if was.documents.last() is some(latest) { latest.date <= today }
}

// ---- What needs an option ----

// An agreement that's missing from the file is only credited on request.
claim before folder.save_history(now, _) {
  last cli.read<Options>(_, _, _, _, _) returned options
    and last folder.load_agreements returned book
    and last folder.load_history returned was
    and options.command is :issue(given)
    and (given.credit_removed
      or safeguards.is_all_agreed(now.documents[was.documents.size..], book))
}

// An old line for an agreement that's in the file is only issued on request.
claim before folder.save_history(now, _) {
  last cli.read<Options>(_, _, _, _, _) returned options
    and last folder.load_agreements returned book
    and last folder.load_history returned was
    and last work_out(today) returned _
    and options.command is :issue(given)
    and (given.allow_old
      or safeguards.is_all_recent(now.documents[was.documents.size..], book, today))
}

// The harm to rule out: a document, issued with neither option, that reaches far back from its
// date.
claim before folder.save_history(now, _) {
  last cli.read<Options>(_, _, _, _, _) returned options
    and last folder.load_history returned was
    and options.command is :issue(given)
    and (given.allow_old
      or given.credit_removed
      or every document in now.documents[was.documents.size..] {
        every line in document.lines { time.days_between(line.period.until, document.date) < 180 }
      })
}

// What's saved is just what was worked out, which is done without the options.
claim before folder.save_history(now, _) {
  last work_out(_) returned outcome and now.documents == outcome.history.documents
}

// ---- What may write, and when ----

claim never uses files except [
  files.read,
  folder.lock,
  folder.save_history,
  folder.write_missing_documents,
]

spec fn was_asked_to_issue() -> Bool {
  last cli.read<Options>(_, _, _, _, _) returned options and options.command is :issue(_)
}

// Those three are the only ways to write, and only the command `issue` leads to them.
claim before folder.lock { was_asked_to_issue() }
claim before folder.save_history(_, _) { was_asked_to_issue() }
claim before folder.write_missing_documents(_, _) { was_asked_to_issue() }

// A document only gets a file once it's in the saved history.
claim before folder.write_missing_documents(filed, _) {
  (last folder.save_history(saved, _) returned _ and saved.documents == filed.documents)
    or (folder.save_history never called
      and last folder.load_history returned was
      and was.documents == filed.documents)
}

// ---- The return ----

// A return is only made from all the documents of a history that was read from its file.
claim before render.tax_return(documents, _, _) {
  last history_file.decode returned saved and saved.documents == documents
}

spec fn was_asked_for_return() -> Bool {
  last cli.read<Options>(_, _, _, _, _) returned options and options.command is :tax(_)
}
