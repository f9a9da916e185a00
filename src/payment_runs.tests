// Whole runs for a firm that says when and how to pay.
import server/scenarios { CommandResult, read_file, remove_file, run_command, write_file }
import ./run_helpers { one_agreement, with_agreements }

test "a customer's terms outrank the firm's, and the payment details follow the due date"
    with scenarios {
  text = """
    firm Northwind
      terms 30 # the usual
      pay Quay Bank, Bristol
      address 1 Quay Street
      pay Account #4417
    currency EUR
    customer a A Ltd
      agreement web monthly
        2026-01-05 start Basic at 30.00
    customer b B Inc
      terms 0
      agreement web monthly
        2026-01-05 start Basic at 30.00

    """
  with_agreements(text, () => {
    expect run_command("preview --today 2026-01-31") == CommandResult {
      stdout: """
        Invoice INV-000001                                            2026-01-31

        From: Northwind
              1 Quay Street
        To:   A Ltd
        Ref:  a

        web, 2026-01-05 to 2026-02-04                                      30.00
            Basic at 30.00, for the whole period

        Total due                                                      EUR 30.00

        Payment is due by 2026-03-02.
        Pay:  Quay Bank, Bristol
              Account #4417
        ------------------------------------------------------------------------
        Invoice INV-000002                                            2026-01-31

        From: Northwind
              1 Quay Street
        To:   B Inc
        Ref:  b

        web, 2026-01-05 to 2026-02-04                                      30.00
            Basic at 30.00, for the whole period

        Total due                                                      EUR 30.00

        Payment is due by 2026-01-31.
        Pay:  Quay Bank, Bristol
              Account #4417
        ------------------------------------------------------------------------
        Would issue 2 invoices for EUR 60.00.
        This is a preview, and nothing has been issued.

        """,
    }
  })
}

test "an invoice is due from its own date, and only if its customer has terms" with scenarios {
  text = """
    firm Northwind
      taxed VAT
    currency EUR
    tax VAT
      2020-01-01 rate 20
    customer a A Ltd
      terms 14
      agreement web monthly
        2024-01-10 start Basic at 30.00
    customer b B Inc
      agreement web yearly
        2024-02-15 start Basic at 300.00

    """
  with_agreements(text, () => {
    expect run_command("preview --today 2024-02-15") == CommandResult {
      stdout: """
        Invoice INV-000001                                            2024-02-15

        From: Northwind
        To:   A Ltd
        Ref:  a

        web, 2024-01-10 to 2024-02-09                                      30.00
            Basic at 30.00, for the whole period
            VAT at 20%: 6.00
        web, 2024-02-10 to 2024-03-09                                      30.00
            Basic at 30.00, for the whole period
            VAT at 20%: 6.00

        Subtotal                                                           60.00
        VAT at 20% on 60.00                                                12.00
        Total due                                                      EUR 72.00

        Payment is due by 2024-02-29.
        ------------------------------------------------------------------------
        Invoice INV-000002                                            2024-02-15

        From: Northwind
        To:   B Inc
        Ref:  b

        web, 2024-02-15 to 2025-02-14                                     300.00
            Basic at 300.00, for the whole period
            VAT at 20%: 60.00

        Subtotal                                                          300.00
        VAT at 20% on 300.00                                               60.00
        Total due                                                     EUR 360.00
        ------------------------------------------------------------------------
        Would issue 2 invoices for EUR 432.00.
        This is a preview, and nothing has been issued.

        """,
    }
  })
}

test "payment details are shown with or without a due date" with scenarios {
  text = """
    firm Northwind
      pay By transfer to account 4417
    currency EUR
    customer a A Ltd
      agreement web monthly
        2026-01-05 start Basic at 30.00
    customer b B Inc
      terms 365
      agreement web monthly
        2026-01-05 start Basic at 30.00

    """
  with_agreements(text, () => {
    expect run_command("preview --today 2026-01-05") == CommandResult {
      stdout: """
        Invoice INV-000001                                            2026-01-05

        From: Northwind
        To:   A Ltd
        Ref:  a

        web, 2026-01-05 to 2026-02-04                                      30.00
            Basic at 30.00, for the whole period

        Total due                                                      EUR 30.00

        Pay:  By transfer to account 4417
        ------------------------------------------------------------------------
        Invoice INV-000002                                            2026-01-05

        From: Northwind
        To:   B Inc
        Ref:  b

        web, 2026-01-05 to 2026-02-04                                      30.00
            Basic at 30.00, for the whole period

        Total due                                                      EUR 30.00

        Payment is due by 2027-01-05.
        Pay:  By transfer to account 4417
        ------------------------------------------------------------------------
        Would issue 2 invoices for EUR 60.00.
        This is a preview, and nothing has been issued.

        """,
    }
  })
}

test "a credit note shows neither, and nor does the terminal" with scenarios {
  text = """
    firm Northwind
      terms 30
      pay Account 4417
    currency EUR
    customer a A Ltd
      agreement web monthly
        2026-01-05 start Basic at 30.00

    """
  with_agreements(text, () => {
    expect run_command("issue --today 2026-01-05") == CommandResult {
      stdout: """
        INV-000001  A Ltd                                                  30.00
        Issued 1 invoice for EUR 30.00. The files are in issued/.

        """,
    }

    write_file(
      "agreements.txt",
      text
        + "    2026-01-20 cancel\n  agreement desk monthly\n    2026-01-20 start Desk at 50.00\n",
    )
    expect run_command("preview --today 2026-01-20") == CommandResult {
      stdout: """
        Credit note CRN-000001                                        2026-01-20

        From: Northwind
        To:   A Ltd
        Ref:  a

        web, 2026-01-05 to 2026-02-04                                      15.48
            Basic at 30.00, for 15 of 31 days (2026-01-05 to 2026-01-19)
            Cancelled, for 16 of 31 days (2026-01-20 to 2026-02-04)
            By the day, the period costs 14.52
            Already invoiced 30.00 on INV-000001

        Total credited                                                 EUR 15.48
        ------------------------------------------------------------------------
        Invoice INV-000002                                            2026-01-20

        From: Northwind
        To:   A Ltd
        Ref:  a

        desk, 2026-01-20 to 2026-02-19                                     50.00
            Desk at 50.00, for the whole period

        Total due                                                      EUR 50.00

        Payment is due by 2026-02-19.
        Pay:  Account 4417
        ------------------------------------------------------------------------
        Would issue 1 invoice for EUR 50.00 and 1 credit note for EUR 15.48.
        This is a preview, and nothing has been issued.

        """,
    }
  })
}

const plain = one_agreement("2026-01-05 start Basic at 30.00")

fn under_firm(lines: Str) -> Text { plain.replace("Northwind", "Northwind\n{lines}") }

test "the longest terms from the latest date are still in the calendar" with scenarios {
  text = plain.replace("A Ltd", "A Ltd\nterms 365").replace("2026-01-05", "9998-12-31")
  with_agreements(text, () => {
    expect run_command("preview --today 9998-12-31").stdout
      .contains("\nPayment is due by 9999-12-31.\n")
  })
}

test "an issued invoice stays as it was, whatever the agreements now say of payment"
    with scenarios {
  versions: List<Text> = ["", "terms 30\npay Quay Bank", "terms 7", "pay Dock Bank\npay 4417"]
  with_agreements(under_firm(versions[each(0..4)]), () => {
    expect run_command("issue --today 2026-01-05").exit_code == 0
    (invoice, saved) = (read_file("issued/INV-000001.txt"), read_file("history.json"))
    write_file("agreements.txt", under_firm(versions[each(0..4)]))
    nothing = "Nothing to issue through 2026-01-06.\n"
    expect run_command("issue --today 2026-01-06") == CommandResult { stdout: nothing }

    remove_file("issued/INV-000001.txt")
    expect run_command("issue --today 2026-01-06").stdout
      == "Writing issued/INV-000001.txt, which is missing.\n{nothing}"
    expect read_file("issued/INV-000001.txt") == invoice and read_file("history.json") == saved
  })
}
