// These tests run the real main on a simulated machine, for a firm that says when and how to pay.
import server/scenarios { CommandResult, read_file, remove_file, run_command, write_file }
import ./main

fn with_agreements(text: Str, scene: fn()) {
  scenarios.run(main.main, autostart: false, files: [("agreements.txt", text)], scene)
}

test "an invoice is due from its own date, and only if its customer has terms" with scenarios {
  text = """
    firm Northwind
      taxed VAT
    currency EUR
    tax VAT
      2020-01-01 rate 20
    customer a A Ltd
      terms 14
      agreement web monthly
        2024-01-10 start Basic at 30.00
    customer b B Inc
      agreement web yearly
        2024-02-15 start Basic at 300.00

    """
  with_agreements(text, () => {
    expect run_command("preview --today 2024-02-15") == CommandResult {
      stdout: """
        Invoice INV-000001                                            2024-02-15

        From: Northwind
        To:   A Ltd
        Ref:  a

        web, 2024-01-10 to 2024-02-09                                      30.00
            Basic at 30.00, for the whole period
            VAT at 20%: 6.00
        web, 2024-02-10 to 2024-03-09                                      30.00
            Basic at 30.00, for the whole period
            VAT at 20%: 6.00

        Subtotal                                                           60.00
        VAT at 20% on 60.00                                                12.00
        Total due                                                      EUR 72.00

        Payment is due by 2024-02-29.
        ------------------------------------------------------------------------
        Invoice INV-000002                                            2024-02-15

        From: Northwind
        To:   B Inc
        Ref:  b

        web, 2024-02-15 to 2025-02-14                                     300.00
            Basic at 300.00, for the whole period
            VAT at 20%: 60.00

        Subtotal                                                          300.00
        VAT at 20% on 300.00                                               60.00
        Total due                                                     EUR 360.00
        ------------------------------------------------------------------------
        Would issue 2 invoices for EUR 432.00.
        This is a preview, and nothing has been issued.

        """,
    }
  })
}

const plain = """
  firm Northwind
  currency EUR
  customer a A Ltd
    agreement web monthly
      2026-01-05 start Basic at 30.00

  """

test "the longest terms from the latest date are still in the calendar" with scenarios {
  text = plain.replace("A Ltd", "A Ltd\nterms 365").replace("2026-01-05", "9998-12-31")
  with_agreements(text, () => {
    expect run_command("preview --today 9998-12-31").stdout
      .contains("\nPayment is due by 9999-12-31.\n")
  })
}

test "a mistake stops the run, and is reported with its line's number" with scenarios {
  (text, line) =
    each((plain.replace("A Ltd", "A Ltd\n  terms 366"), 4), (plain + "  terms 30\n", 6))
  with_agreements(text, () => {
    result = run_command("issue --today 2026-01-05")
    expect result.exit_code == 1 and result.stdout == ""
    expect result.stderr.starts_with("invoices: agreements.txt:{line}: ")
    expect read_file("history.json") is none
  })
}

fn under_firm(lines: Str) -> Text { plain.replace("Northwind", "Northwind\n{lines}") }

test "an issued invoice stays as it was, whatever the agreements now say of payment"
    with scenarios {
  versions: List<Text> = ["", "terms 30", "terms 7"]
  with_agreements(under_firm(versions[each(0..3)]), () => {
    expect run_command("issue --today 2026-01-05").exit_code == 0
    (invoice, saved) = (read_file("issued/INV-000001.txt"), read_file("history.json"))
    write_file("agreements.txt", under_firm(versions[each(0..3)]))
    nothing = "Nothing to issue through 2026-01-06.\n"
    expect run_command("issue --today 2026-01-06") == CommandResult { stdout: nothing }

    remove_file("issued/INV-000001.txt")
    expect run_command("issue --today 2026-01-06").stdout
      == "Writing issued/INV-000001.txt, which is missing.\n{nothing}"
    expect read_file("issued/INV-000001.txt") == invoice and read_file("history.json") == saved
  })
}
