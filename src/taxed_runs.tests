// Whole runs for a firm that charges tax, and its returns.
import server/scenarios { CommandResult, read_file, remove_file, run_command, write_file }
import ./run_helpers { refused, taxed_customers, whole_return, with_agreements }

test "an invoice shows each line's tax, and a row for each rate" with scenarios {
  text = """
    firm Northwind
      taxed VAT
    currency EUR
    tax VAT
      2026-01-01 rate 20.0
    customer a A Ltd
      agreement web monthly
        2025-12-05 start Basic at 30.00
      agreement news monthly renewing 2025-12-20
        taxed Reduced # printed matter
        2026-01-05 start Digest at 18.60
    tax Reduced
      2026-01-01 rate 5.50

    """
  with_agreements(text, () => {
    expect run_command("preview --today 2026-01-05") == CommandResult {
      stdout: """
        Invoice INV-000001                                            2026-01-05

        From: Northwind
        To:   A Ltd
        Ref:  a

        web, 2025-12-05 to 2026-01-04                                      30.00
            Basic at 30.00, for the whole period
        web, 2026-01-05 to 2026-02-04                                      30.00
            Basic at 30.00, for the whole period
            VAT at 20%: 6.00
        news, 2025-12-20 to 2026-01-19                                      9.00
            Not started, for 16 of 31 days (2025-12-20 to 2026-01-04)
            Digest at 18.60, for 15 of 31 days (2026-01-05 to 2026-01-19)
            By the day, the period costs 9.00
            Reduced at 5.5%: 0.50

        Subtotal                                                           69.00
        Reduced at 5.5% on 9.00                                             0.50
        VAT at 20% on 30.00                                                 6.00
        No tax on 30.00                                                     0.00
        Total due                                                      EUR 75.50
        ------------------------------------------------------------------------
        Would issue 1 invoice for EUR 75.50.
        This is a preview, and nothing has been issued.

        """,
    }
  })
}

test "the return adds up invoices and their corrections" with scenarios {
  with_agreements(taxed_customers, () => {
    expect run_command("issue --today 2026-02-05") == CommandResult {
      stdout: """
        INV-000001  A Ltd                                                  24.18
        INV-000002  B Inc                                                 250.00
        Issued 2 invoices for EUR 274.18. The files are in issued/.

        """,
    }

    cancelled = taxed_customers.replace("10.03\n", "10.03\n2026-01-23 cancel\n")
    write_file("agreements.txt", cancelled)
    expect run_command("issue --today 2026-02-20") == CommandResult {
      stdout: """
        CRN-000001  A Ltd                                                  17.20
        Issued 1 credit note for EUR 17.20. The files are in issued/.

        """,
    }

    write_file("agreements.txt", cancelled.replace("quarterly\n", "quarterly\ntaxed VAT\n"))
    expect run_command("issue --today 2026-03-05") == CommandResult {
      stdout: """
        INV-000003  B Inc                                                 290.00
        CRN-000002  B Inc                                                 200.00
        Issued 1 invoice for EUR 290.00 and 1 credit note for EUR 200.00. The files are in issued/.

        """,
    }

    expect run_command("tax --from 2026-01-01 --to 2026-03-31") == CommandResult {
      stdout: """
        Export at 0% on 100.00                                              0.00
        VAT at 20% on 205.82                                               41.16
        VAT at 21% on 0.00                                                  0.00
        Total tax                                                      EUR 41.16

        """,
    }

    expect run_command("tax --from 2026-02-20 --to 2026-03-05") == CommandResult {
      stdout: """
        Export at 0% on -150.00                                             0.00
        VAT at 20% on 195.79                                               39.15
        VAT at 21% on -10.03                                               -2.11
        Total tax                                                      EUR 37.04

        """,
    }

    write_file("agreements.txt", "half edited\n")
    expect run_command("tax --from 2026-02-06 --to 2026-02-19")
      == CommandResult { stdout: "No documents from 2026-02-06 to 2026-02-19.\n" }
  })
}

test "a return needs only the history, and writes nothing" with scenarios {
  with_agreements(taxed_customers, () => {
    _ = run_command("issue --today 2026-01-05")
    saved = read_file("history.json")
    remove_file("agreements.txt")
    remove_file("issued/INV-000001.txt")
    expect run_command(whole_return).stdout.ends_with(" EUR 2.01\n")
    expect read_file("history.json") == saved and read_file("issued/INV-000001.txt") is none
  })
}

test "there's no return without a history" with scenarios {
  folder_state = each("empty", "never run", "nothing due", "history lost")
  with_agreements(taxed_customers, () => {
    match folder_state {
      "empty" => remove_file("agreements.txt")
      "nothing due" => expect run_command("issue --today 2026-01-04").exit_code == 0
      "history lost" => {
        _ = run_command("issue --today 2026-01-05")
        remove_file("history.json")
      }
      else => {}
    }

    range = each("tax --from 2026-01-01 --to 2026-03-31", whole_return)
    expect run_command(range)
      == refused("there's no history.json here, so there's no record to make a return from")
    expect read_file("history.json") is none
  })
}
