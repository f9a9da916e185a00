// These tests run the real main on a simulated machine.
import server/scenarios { CommandResult, remove_file, run_command, write_file }

const agreements = """
  firm Northwind
  currency EUR
  customer bo Bo Bakery
    agreement domain yearly
      2020-05-05 start Domain at 12
  customer acme Acme Ltd
    agreement web monthly
      2020-04-01 start Basic at 30

  """

fn with_tool(scene: fn()) {
  scenarios.run(main, autostart: false, files: [("agreements.txt", agreements)], scene)
}

fn refused(message: Str) -> CommandResult {
  CommandResult { exit_code: 1, stderr: "invoices: {message}\n" }
}

test "a preview explains what's due" with scenarios {
  with_tool(() => {
    expect run_command("preview --today 2020-03-31")
      == CommandResult { stdout: "Nothing to issue through 2020-03-31.\n" }
    expect run_command("preview --today 2020-04-01") == CommandResult {
      stdout: """
        Invoice INV-000001                                            2020-04-01

        From: Northwind
        To:   Acme Ltd
        Ref:  acme

        web, 2020-04-01 to 2020-04-30                                      30.00
            Basic at 30.00, for the whole period

        Total due                                                      EUR 30.00
        ------------------------------------------------------------------------
        Would issue 1 invoice for EUR 30.00.
        This is a preview, and nothing has been issued.

        """,
    }
  })
}

test "agreements that are wrong or missing are reported" with scenarios {
  with_tool(() => {
    write_file("agreements.txt", agreements + "2020-04-31 cancel\n")
    expect run_command("preview")
      == refused("agreements.txt:9: 2020-04-31 isn't a date, such as 2026-01-31")
    remove_file("agreements.txt")
    expect run_command("preview") == refused("agreements.txt: no such file or folder")
  })
}

test "a wrong command line exits with 2" with scenarios {
  with_tool(() => {
    expect run_command(
      each("", "bill", "preview --today 2020-02-30", "preview --today 9999-01-01")
    ).exit_code == 2
  })
}
