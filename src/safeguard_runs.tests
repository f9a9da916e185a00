// Whole runs that would add up, but are probably a slip.
import server/scenarios { CommandResult, read_file, run_command, write_file }
import ./run_helpers { contents, one_agreement, previewed, refused, two_customers, with_agreements }

test "a date in the future can be previewed, but not issued" with scenarios {
  with_agreements(two_customers, () => {
    expect run_command("preview --today 2120-01-01").stdout.contains("web, 2120-01-01 to")
    expect run_command("issue --today 2120-01-01")
      == refused("2120-01-01 hasn't come yet, so it can only be previewed")
    expect read_file("history.json") is none
  })
}

test "a run can't go back in time, or change the currency" with scenarios {
  with_agreements(two_customers, () => {
    _ = run_command("issue --today 2020-05-01")
    command = each("issue", "preview")
    expect run_command("{command} --today 2020-04-30")
      == refused("INV-000001 is dated 2020-05-01, so a run can't be dated 2020-04-30")
    write_file("agreements.txt", two_customers.replace("EUR", "USD"))
    expect run_command(command) == refused("INV-000001 is in EUR, so the currency can't be USD")
  })
}

fn removal_warning(names: Str) -> Text {
  "agreements.txt no longer has {names}. To end an agreement, put it back with a `cancel` line. "
    + "To credit all that it was ever billed, use `issue --credit-removed`."
}

test "a removed agreement is only credited on request" with scenarios {
  with_agreements(two_customers, () => {
    _ = run_command("issue --today 2020-05-01")
    write_file("agreements.txt", "firm Northwind\ncurrency EUR\n")
    refusal = run_command("issue")
    expect refusal.exit_code == 1 and refusal.stderr.contains("no longer has acme/web.")

    preview = run_command("preview")
    expect preview.exit_code == 0 and preview.stderr == refusal.stderr
    expect preview.stdout.contains("Would issue 1 credit note for EUR 60.00.")

    expect run_command("issue --credit-removed").stdout.contains("1 credit note for EUR 60.00.")
    expect run_command("issue").stdout.starts_with("Nothing to issue")
  })
}

test "refused runs leave nothing behind, so a later credit is for just what was invoiced"
    with scenarios {
  text = one_agreement("2026-04-01 start Basic at 30.00")
  with_agreements(text, () => {
    expect run_command("issue --today 2026-05-01") == CommandResult {
      stdout: """
        INV-000001  A Ltd                                                  60.00
        Issued 1 invoice for EUR 60.00. The files are in issued/.

        """,
    }

    expect run_command("issue --today 2026-04-30")
      == refused("INV-000001 is dated 2026-05-01, so a run can't be dated 2026-04-30")
    write_file("agreements.txt", text.replace("EUR", "USD"))
    expect run_command("issue --today 2026-06-01")
      == refused("INV-000001 is in EUR, so the currency can't be USD")

    write_file("agreements.txt", "firm Northwind\ncurrency EUR\n")
    expect run_command("issue --today 2026-06-01 --credit-removed") == CommandResult {
      stdout: """
        CRN-000001  A Ltd                                                  60.00
        Issued 1 credit note for EUR 60.00. The files are in issued/.

        """,
    }
  })
}

test "another customer's agreement with the same id doesn't hide a removal" with scenarios {
  with_agreements(two_customers, () => {
    _ = run_command("issue --today 2020-05-01")
    write_file("agreements.txt", two_customers.replace("customer acme", "customer apex"))
    saved = contents("history.json")
    refusal = run_command("issue")
    expect refusal.exit_code == 1 and refusal.stderr.contains("no longer has acme/web.")
    expect contents("history.json") == saved
  })
}

fn write_start(date: Str) {
  write_file("agreements.txt", one_agreement("{date} start Basic at 30.00"))
}

fn old_warning(names: Str) -> Text {
  "this run would invoice or credit periods that ended more than 180 days before its date: "
    + "{names}. Check the agreements, and if they're right, use `issue --allow-old`."
}

test "a mistyped year doesn't invoice a long past unasked" with scenarios {
  with_agreements(two_customers, () => {
    write_start("2025-01-05")
    expect run_command("issue --today 2026-01-06") == refused(old_warning("a/web from 2025-01-05"))
    expect read_file("history.json") is none and read_file("issued/INV-000001.txt") is none

    expect run_command("issue --today 2026-01-06 --allow-old") == CommandResult {
      stdout: """
        INV-000001  A Ltd                                                 390.00
        Issued 1 invoice for EUR 390.00. The files are in issued/.

        """,
    }

    expect run_command("issue --today 2026-01-06")
      == CommandResult { stdout: "Nothing to issue through 2026-01-06.\n" }

    // The option counted for that run alone.
    write_start("2026-02-01")
    expect run_command("issue --today 2026-02-01 --credit-removed")
      == refused(old_warning("a/web from 2025-01-05"))
  })
}

test "an id that's used again doesn't credit a long past unasked" with scenarios {
  with_agreements(two_customers, () => {
    write_start("2025-01-05")
    for day in ["2025-07-06", "2026-01-06"] {
      expect run_command("issue --today {day}").exit_code == 0
    }

    saved = contents("history.json")
    write_start("2026-02-01")
    expect run_command("issue --today 2026-02-01 {each("", "--credit-removed")}")
      == refused(old_warning("a/web from 2025-01-05"))
    expect contents("history.json") == saved
  })
}

test "a period that ended exactly 180 days ago isn't old" with scenarios {
  with_agreements(two_customers, () => {
    write_start("2025-01-01")
    expect run_command("issue --today 2025-07-31") == refused(old_warning("a/web from 2025-01-01"))
    expect run_command("issue --today 2025-07-30 {each("", "--allow-old")}") == CommandResult {
      stdout: """
        INV-000001  A Ltd                                                 210.00
        Issued 1 invoice for EUR 210.00. The files are in issued/.

        """,
    }
  })
}

test "a period that's free, or only began long ago, doesn't stop a run" with scenarios {
  with_agreements(two_customers, () => {
    write_file("agreements.txt", two_customers + "2020-04-01 pause\n2021-04-01 resume\n")
    expect run_command("issue --today 2021-04-01").stdout.contains("2 invoices for EUR 42.00.")
  })
}

test "each agreement is named once, with the earliest of its old periods" with scenarios {
  with_agreements(two_customers, () => {
    _ = run_command("issue --today 2020-04-01")

    // April is on Acme's credit note, which comes after its invoice. Bo's first period is partial.
    edited = two_customers.replace("04-01", "06-01").replace("yearly", "yearly renewing 2020-01-01")
    write_file("agreements.txt", edited)
    expect run_command("issue --today 2022-01-01")
      == refused(old_warning("bo/domain from 2020-01-01, acme/web from 2020-04-01"))
  })
}

test "ids with a slash can spell one name for two agreements, which are still told apart"
    with scenarios {
  firm = "firm Northwind\ncurrency EUR\n"
  first = "customer a/b A\nagreement c yearly\n2020-01-01 start Basic at 30\n"
  second = "customer a A\nagreement b/c yearly\n2020-02-01 start Basic at 30\n"
  with_agreements(firm + first + second, () => {
    expect run_command("issue --today 2022-01-01")
      == refused(old_warning("a/b/c from 2020-01-01, a/b/c from 2020-02-01"))
    expect run_command("issue --today 2022-01-01 --allow-old").exit_code == 0

    write_file("agreements.txt", firm + each(first, second, ""))
    expect run_command("issue --today 2022-01-01") == refused(removal_warning("a/b/c"))
  })
}

test "changing an old period's tax needs --allow-old, and can make a return negative"
    with scenarios {
  text = """
    firm Northwind
      taxed VAT
    currency EUR
    tax VAT
      2020-02-01 rate 20
    customer a A Ltd
      agreement web monthly
        2020-01-01 start Basic at 1000
        2020-03-01 cancel
    """
  with_agreements(text, () => {
    _ = run_command("issue --today 2020-02-01")
    write_file("agreements.txt", text.replace("2020-02-01 rate 20", "2020-01-01 rate 9.999"))
    refusal = run_command("issue --today 2021-01-01")
    expect refusal.exit_code == 1 and refusal.stderr.contains("a/web from 2020-01-01")
    expect run_command("issue --today 2021-01-01 --allow-old").exit_code == 0
    expect run_command("tax --from 2021-01-01 --to 2021-01-01").stdout == """
      VAT at 9.999% on 2,000.00                                         199.98
      VAT at 20% on -1,000.00                                          -200.00
      No tax on -1,000.00                                                 0.00
      Total tax                                                      EUR -0.02

      """
  })
}

test "neither option stands in for the other, and a run names all that it lacks" with scenarios {
  with_agreements(two_customers, () => {
    _ = run_command("issue --today 2020-05-01")
    saved = contents("history.json")
    write_file("agreements.txt", two_customers.cut_text("customer acme").0)
    removal = removal_warning("acme/web")
    age = old_warning("bo/domain from 2020-05-05")

    preview = run_command("preview")
    expect preview.exit_code == 0 and preview.stderr == "invoices: {removal} Also, {age}\n"
    expect run_command("issue") == refused("{removal} Also, {age}")
    expect run_command("issue --allow-old") == refused(removal)
    expect run_command("issue --credit-removed") == refused(age)
    expect contents("history.json") == saved

    expect run_command("issue --allow-old --credit-removed").exit_code == 0
    expect previewed(preview.stdout)
      == [contents("issued/INV-000002.txt"), contents("issued/CRN-000001.txt")]
  })
}
