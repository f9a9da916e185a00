// Everyday runs, and the command line. Each other subject of a whole run has a *_runs.tests file.
import server/scenarios { CommandResult, read_file, run_command, write_file }
import ./run_helpers {
  contents, one_agreement, previewed, refused, taxed_customers, two_customers, with_agreements,
}

test "a preview explains what's due" with scenarios {
  with_agreements(two_customers, () => {
    expect run_command("preview --today 2020-03-31")
      == CommandResult { stdout: "Nothing to issue through 2020-03-31.\n" }
    expect run_command("preview --today 2020-04-01") == CommandResult {
      stdout: """
        Invoice INV-000001                                            2020-04-01

        From: Northwind
        To:   Acme Ltd
        Ref:  acme

        web, 2020-04-01 to 2020-04-30                                      30.00
            Basic at 30.00, for the whole period

        Total due                                                      EUR 30.00
        ------------------------------------------------------------------------
        Would issue 1 invoice for EUR 30.00.
        This is a preview, and nothing has been issued.

        """,
    }
  })
}

test "billing on the 31st returns to that day after a shorter month" with scenarios {
  with_agreements(one_agreement("2024-01-31 start Basic at 30.00"), () => {
    expect run_command("preview --today 2024-04-30") == CommandResult {
      stdout: """
        Invoice INV-000001                                            2024-04-30

        From: Northwind
        To:   A Ltd
        Ref:  a

        web, 2024-01-31 to 2024-02-28                                      30.00
            Basic at 30.00, for the whole period
        web, 2024-02-29 to 2024-03-30                                      30.00
            Basic at 30.00, for the whole period
        web, 2024-03-31 to 2024-04-29                                      30.00
            Basic at 30.00, for the whole period
        web, 2024-04-30 to 2024-05-30                                      30.00
            Basic at 30.00, for the whole period

        Total due                                                     EUR 120.00
        ------------------------------------------------------------------------
        Would issue 1 invoice for EUR 120.00.
        This is a preview, and nothing has been issued.

        """,
    }
  })
}

test "a period is charged by the day, and a change during a pause waits for its end"
    with scenarios {
  lines = """
    2026-04-01 start Basic at 30.00
    2026-04-21 resume
    2026-04-11 pause
    2026-04-15 change Pro at 90.00
    """
  with_agreements(one_agreement(lines), () => {
    expect run_command("preview --today 2026-04-01") == CommandResult {
      stdout: """
        Invoice INV-000001                                            2026-04-01

        From: Northwind
        To:   A Ltd
        Ref:  a

        web, 2026-04-01 to 2026-04-30                                      40.00
            Basic at 30.00, for 10 of 30 days (2026-04-01 to 2026-04-10)
            Paused, for 10 of 30 days (2026-04-11 to 2026-04-20)
            Pro at 90.00, for 10 of 30 days (2026-04-21 to 2026-04-30)
            By the day, the period costs 40.00

        Total due                                                      EUR 40.00
        ------------------------------------------------------------------------
        Would issue 1 invoice for EUR 40.00.
        This is a preview, and nothing has been issued.

        """,
    }
  })
}

test "a run issues what the preview showed, and a rerun issues nothing" with scenarios {
  with_agreements(two_customers, () => {
    preview = run_command("preview --today 2020-05-05").stdout
    expect read_file("history.json") is none
    expect run_command("issue --today 2020-05-05") == CommandResult {
      stdout: """
        INV-000001  Bo Bakery                                              12.00
        INV-000002  Acme Ltd                                               60.00
        Issued 2 invoices for EUR 72.00. The files are in issued/.

        """,
    }

    expect previewed(preview)
      == [contents("issued/INV-000001.txt"), contents("issued/INV-000002.txt")]

    saved = contents("history.json")
    expect run_command("{each("issue", "preview")} --today 2020-05-05")
      == CommandResult { stdout: "Nothing to issue through 2020-05-05.\n" }
    expect contents("history.json") == saved
  })
}

test "a backdated cancellation gets a credit note, and leaves the invoice alone" with scenarios {
  with_agreements(two_customers, () => {
    _ = run_command("issue --today 2020-05-01")
    invoice = contents("issued/INV-000001.txt")
    write_file("agreements.txt", two_customers + "2020-04-21 cancel\n")
    expect run_command("issue --today 2020-05-05").stdout
      .contains("Issued 1 invoice for EUR 12.00 and 1 credit note for EUR 40.00.")
    expect contents("issued/CRN-000001.txt").contains("Already invoiced 30.00 on INV-000001")
    expect contents("issued/INV-000001.txt") == invoice
  })
}

// The simulated clock starts at 09:00 UTC on 2027-03-01, when it's still February at UTC-10.
test "without --today, a run has the machine's local date" with scenarios {
  (zone_name, today, tomorrow) =
    each(("UTC0", "2027-03-01", "2027-03-02"), ("HST10", "2027-02-28", "2027-03-01"))
  files: [(Str, [u8])] = [("agreements.txt", two_customers)]
  scenarios.run(main, autostart: false, settings: ["TZ={zone_name}"], files: files, () => {
    expect run_command("issue --today {tomorrow}")
      == refused("{tomorrow} hasn't come yet, so it can only be previewed")
    expect run_command("issue --allow-old").exit_code == 0
    expect contents("issued/INV-000001.txt").lines()[0].ends_with(today)
    expect run_command("issue --today {today}").stdout == "Nothing to issue through {today}.\n"
  })
}

test "a wrong command line exits with 2" with scenarios {
  with_agreements(two_customers, () => {
    expect run_command(
      each("", "bill", "preview --today 2020-02-30", "preview --today 9999-01-01")
    ).exit_code == 2
  })
}

test "a missing date or a backwards range is a wrong command line" with scenarios {
  with_agreements(taxed_customers, () => {
    range = each(
      "",
      "--from 2026-01-01",
      "--to 2026-01-01",
      "--from 2026-01-02 --to 2026-01-01",
      "--from 2026-01-01 --to 2026-02-30",
    )
    result = run_command("tax {range}")
    expect result.exit_code == 2 and result.stdout == ""
    expect run_command("tax --from 2026-06-30 --to 2026-04-01").stderr
      .contains("--from is after --to")
  })
}
