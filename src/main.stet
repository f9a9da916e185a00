// The command line. It works on the files in the current folder.
import cli
import io
import system
import zone
import ./billing
import ./calendar { InputDate }
import ./explain
import ./folder
import ./history { History }
import ./pricing
import ./problem { Problem }
import ./render

// Issues the invoices and credit notes that are due under agreements.txt, in the current folder.
data Options {
  today: InputDate?,  // act as if this were today's date
  command: Command,
}

type Command =
  | preview  // show and explain what would be issued, and change nothing

Options is cli.Cli { today as "--today DATE", command as "COMMAND" }

fn main() -> u8 {
  options = cli.read<Options>("invoices") catch e { return cli.report(e) }
  run(options) catch e {
    message = match e {
      Problem(problem) => problem.message
      io.Error(error) => "{error.unquoted()}"
      zone.UnknownZone(_) => "this machine's time zone is unknown, so check TZ"
      billing.ImpossibleTotal(total) => {
        subject = total.subject
        "the history is damaged: its total is impossible for {subject.customer} "
          + "{subject.agreement}, {explain.days(subject.period)}"
      }
    }

    return io.report(1, "invoices: {system.unquoted_line(message)}")
  }

  0
}

fn run(options: Options) {
  today = options.today else local_date()
  match options.command {
    :preview => preview(today)
  }
}

fn local_date() -> InputDate {
  date = zone.local(system.time_zone()).to_local(Clock.now()).date
  InputDate.of(date) else fail Problem { message: "the clock says that it's {date}" }
}

fn preview(today: InputDate) {
  book = folder.load_agreements()
  var history = History.new()
  billing.settle(edit history, pricing.charges_through(book.agreements, today), book, today)
  io.write_stdout(render.preview(history.documents, today))
}
