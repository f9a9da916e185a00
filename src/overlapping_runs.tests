// Whole runs that overlap. Most of these tests pause a run, change its folder, and start another.
// Simulated runs all have one working folder, so test/overlap.py has the cases with two.
import file_details
import io
import sim
import server/scenarios {
  CommandResult, check_concurrent, main_host, read_file, run_command, write_file,
}
import ./run_helpers {
  contents, one_agreement, refused, taxed_customers, two_customers, whole_return, with_agreements,
}

test "two commands at once act as if one ran after the other" with scenarios {
  (first, second) = (each("issue", "preview"), each("issue", "preview"))
  with_agreements(
    two_customers,
    () => check_concurrent("{first} --today 2020-05-05", "{second} --today 2020-05-05"),
  )
}

test "a return beside a run counts all of its documents or none" with scenarios {
  with_agreements(taxed_customers, () => check_concurrent("issue --today 2026-02-05", whole_return))
}

const agreements = one_agreement("2026-01-01 start Basic at 30")

// It's more than any of these runs makes.
const max_file_operations = 70

test "no number is used twice if issued/ is moved during a run" with scenarios {
  set_time_limit(120s)
  with_agreements(agreements, () => {
    _ = run_command("issue --today 2026-01-01")
    (first, second) = sim.pause_at_file_operation(
      each(1..=max_file_operations),
      1s,
      () => run_command("issue --today 2026-02-01"),
      _ => {
        main_host().run_function(() => io.rename("issued", "sent"))
        run_command("issue --today 2026-03-01")
      },
    )

    expect (first.stdout + (second?.stdout else "")).count("INV-000002  A Ltd") == 1
    expect run_command("issue --today 2026-03-01").exit_code == 0
  })
}

// What someone may do to the folder without changing what the history or the agreements say.
type Disturbance =
  | nothing
  | move_issued
  | swap_issued
  | link_issued
  | swap_history
  | link_history
  | swap_agreements

fn swap_for_copy(path: Path) {
  io.copy_file(path, "copy")
  io.rename("copy", path)
}

fn Disturbance.apply(self) {
  (has_issued, has_history) = (io.exists("issued"), io.exists("history.json"))
  match self {
    :move_issued if has_issued => io.rename("issued", "sent")
    :swap_issued if has_issued => {
      io.rename("issued", "sent")
      io.make_folders("issued")
      for name in io.list_names("sent") { io.copy_file("sent/{name}", "issued/{name}") }
    }
    :link_issued if has_issued => {
      io.rename("issued", "sent")
      file_details.make_symlink("sent", "issued")
    }
    :swap_history if has_history => swap_for_copy("history.json")
    :link_history if has_history => {
      io.make_folders("shared")
      io.rename("history.json", "shared/history.json")
      file_details.make_symlink("shared/history.json", "history.json")
    }
    :swap_agreements => swap_for_copy("agreements.txt")
    else => {}
  }
}

// Unlike `read_file`, this follows a link.
fn issued_text(label: Str) -> Text? {
  path: Path = "issued/{label}.txt"
  main_host().run_function(() => if io.exists(path) { some(io.read_text(path)) } else { none })
}

// Checks that the runs, the last of which was on its own, billed January to March once each.
fn check_billed_once(runs: [CommandResult]) {
  for run in runs {
    expect run.exit_code == 0 or (run.exit_code == 1 and run.stdout == "")
  }

  expect runs[runs.size - 1].exit_code == 0

  // The runs named just the invoices that there are, each once and with its own total.
  named = runs.flat_map(run => run.stdout.lines().filter(line => line.starts_with("INV-")))
  var billed = ""
  for at, line in named.sorted() {
    label = "INV-{(at + 1).zero_pad(6)}"
    invoice = issued_text(label) else ""
    expect line.starts_with(label) and invoice.ends_with(" EUR {line.last_bytes(5)}\n")
    expect (read_file("sent/{label}.txt") else invoice) == invoice
    billed.add(invoice)
  }

  expect issued_text("INV-{(named.size + 1).zero_pad(6)}") is none
  for month in 1..=3 { expect billed.count("web, 2026-0{month}-01 to") == 1 }
}

test "whenever the folder is disturbed, overlapping runs bill each period once" with scenarios {
  set_time_limit(120s)
  disturbance = each(Disturbance.all)
  has_history = each(true, false)
  operation = each(1..=max_file_operations)
  with_agreements(agreements, () => {
    var runs = List<CommandResult>()
    if has_history { runs.push(run_command("issue --today 2026-01-01")) }
    (first, overlapping) = sim.pause_at_file_operation(
      operation,
      1s,
      () => run_command("issue --today 2026-02-01"),
      _ => {
        main_host().run_function(() => disturbance.apply())
        run_command("issue --today 2026-03-01")
      },
    )

    if operation == max_file_operations { expect overlapping is none }
    second = overlapping else return
    expect first.exit_code == 0 or second.exit_code == 0
    check_billed_once(runs + [first, second, run_command("issue --today 2026-03-01")])
  })
}

test "a run that's overtaken says why it issued nothing" with scenarios {
  (is_moved, reason) =
    each((true, "issued/ was moved or replaced"), (false, "history.json was changed"))
  var messages = Set<Text>()
  for operation in 1..=max_file_operations {
    with_agreements(agreements, () => {
      _ = run_command("issue --today 2026-01-01")
      saved = contents("history.json")
      (result, _) = sim.pause_at_file_operation(
        operation,
        1s,
        () => run_command("issue --today 2026-02-01"),
        _ => if is_moved {
          main_host().run_function(() => io.rename("issued", "sent"))
        } else {
          write_file("history.json", saved + "\n")
        },
      )

      messages.add(result.stderr)
    })
  }

  expect messages.has(
    refused("{reason} during this run, so it issued nothing. Run it again.").stderr
  )
}
