// Whole runs that show how agreements.txt is read, and that a mistake in it stops everything.
import server/scenarios { CommandResult, read_file, remove_file, run_command, write_file }
import ./run_helpers {
  contents, one_agreement, refused, two_customers, whole_return, with_agreements,
}

test "agreements that are wrong or missing are reported" with scenarios {
  with_agreements(two_customers, () => {
    write_file("agreements.txt", two_customers + "2020-04-31 cancel\n")
    expect run_command("preview")
      == refused("agreements.txt:9: 2020-04-31 isn't a date, such as 2026-01-31")
    write_file("agreements.txt", two_customers.replace("currency EUR", ""))
    expect run_command("issue") == refused("agreements.txt: it needs a line such as `currency EUR`")
    expect read_file("history.json") is none
    remove_file("agreements.txt")
    expect run_command("preview") == refused("agreements.txt: no such file or folder")
  })
}

test "a mistake in `terms` or `pay` stops the run, and is reported with its line's number"
    with scenarios {
  plain = one_agreement("2026-01-05 start Basic at 30.00")
  (text, line) = each(
    (plain.replace("A Ltd", "A Ltd\n  terms 366"), 4),
    (plain + "  terms 30\n", 6),
    (plain.replace("Northwind", "Northwind\n  pay Account # 4417"), 2),
  )
  with_agreements(text, () => {
    result = run_command("issue --today 2026-01-05")
    expect result.exit_code == 1 and result.stdout == ""
    expect result.stderr.starts_with("invoices: agreements.txt:{line}: ")
    expect read_file("history.json") is none
  })
}

test "a # that would cut a name or an address short stops the run" with scenarios {
  with_agreements(two_customers, () => {
    (lines, number) = each(("Shop # 4 Ltd", 6), ("Acme Ltd\naddress Suite # 4, High St", 7))
    write_file("agreements.txt", two_customers.replace("Acme Ltd", lines))
    expect run_command("{each("issue", "preview")} --today 2020-04-01") == refused(
      "agreements.txt:{number}: a lone # can't be in a name or an address, "
        + "so write `#4` with no space, or put the comment on a line of its own"
    )
    expect read_file("history.json") is none
  })
}

test "a #4 is printed, and a comment elsewhere isn't" with scenarios {
  with_agreements(two_customers, () => {
    write_file(
      "agreements.txt",
      """
        firm Northwind
        currency EUR # euros
        # pays late
        customer a Shop #4 Ltd
          address Suite #4, High St
          agreement web monthly # by phone
            2026-01-05 start Basic at 30.00 # list price
        """,
    )
    expect run_command("issue --today 2026-01-06") == CommandResult {
      stdout: """
        INV-000001  Shop #4 Ltd                                            30.00
        Issued 1 invoice for EUR 30.00. The files are in issued/.

        """,
    }

    invoice = contents("issued/INV-000001.txt")
    expect invoice.contains("To:   Shop #4 Ltd\n      Suite #4, High St\n")
    expect not ["euros", "late", "phone", "list"].any(word => invoice.contains(word))
  })
}

table Piece   | spelling: Str | is_space: Bool {
  letters     | "Shop"        | false
  digit       | "4"           | false
  hash        | "#"           | false
  punctuation | ",;/\"'\\"    | false
  wide        | "Café東京"    | false
  long        | "Llanfairpwllgwyngyllgogerychwyrndrobwllllantysiliogogogoch" | false
  space       | " "           | true
  tab         | "\t"          | true
  no_break    | "\u{a0}"      | true
}

type Pieces = List<Piece> where it.size <= 8

test "any name, address or payment detail is printed whole, or else its line is refused" (
  left: Pieces,
  right: Pieces,
) with scenarios {
  set_time_limit(120s)
  pieces = left + [Piece.hash] + right
  spaced = pieces.map(piece => if piece.is_space { " " } else { piece.spelling }).join("")
  words = spaced.words().list()
  for at in 0..5 {
    var written: List<Text> = ["Firm", "Here", "Bank", "Customer", "There"]
    var shown = copy written
    written[at] = pieces.map(piece => piece.spelling).join("")
    shown[at] = words.join(" ")
    with_agreements(two_customers, () => {
      write_file(
        "agreements.txt",
        """
          firm {written[0]}
          address {written[1]}
          pay {written[2]}
          customer a {written[3]}
          address {written[4]}
          currency EUR
          agreement web monthly
          2020-04-01 start Basic at 30
          """,
      )
      result = run_command("issue --today 2020-04-01")
      if read_file("issued/INV-000001.txt") is some(invoice) {
        expect invoice.split_text("\n\n")[1]
          == "From: {shown[0]}\n      {shown[1]}\nTo:   {shown[3]}\n      {shown[4]}\nRef:  a"
        expect invoice.ends_with(" EUR 30.00\n\nPay:  {shown[2]}\n")
      } else {
        expect result.stderr.starts_with("invoices: agreements.txt:{at + 1}: ")
      }

      // What follows a lone # may be private, and nothing else is a reason to refuse.
      expect result.exit_code == if words.has("#") { 1 } else { 0 }
    })
  }
}

test "a second price on a line stops the run" with scenarios {
  (lines, number) = each(
    ("start Basic at 30.00 #was at 25.00", 5),
    ("start Basic at .50 #was at .25", 5),
    ("start Basic at 30.00 2026-03-01 change Pro at 50.00", 5),
    ("start Basic at 30.00\n2026-06-01 change Pro at 50.00, was at 45.00", 6),
    ("start Desk at 12 High St at 40.00\n2026-01-01 cancel", 5),
  )
  with_agreements(one_agreement("2026-01-01 {lines}"), () => {
    result = run_command("{each("issue", "preview")} --today 2026-01-01")
    expect result.exit_code == 1 and result.stdout == ""
    expect result.stderr.starts_with("invoices: agreements.txt:{number}: ")
    expect read_file("history.json") is none
  })
}

test "a plan's name may have `at` before a word, and a comment may have a price" with scenarios {
  text = one_agreement("2026-01-01 start Support at home 24/7 at 30.00 # was at 25.00")
  with_agreements(text, () => {
    expect run_command("issue --today 2026-01-01") == CommandResult {
      stdout: """
        INV-000001  A Ltd                                                  30.00
        Issued 1 invoice for EUR 30.00. The files are in issued/.

        """,
    }
  })
}

test "an agreement that no `taxed` covers stops the run" with scenarios {
  text = """
    firm Northwind
    currency EUR
    tax VAT
      2020-01-01 rate 20
    customer a A Ltd
      taxed VAT
      agreement web monthly
        2026-01-05 start Basic at 30.00
    customer b B Inc
      agreement web monthly
        2026-01-05 start Basic at 30.00

    """
  with_agreements(text, () => {
    result = run_command("issue --today 2026-01-05")
    expect result.exit_code == 1 and result.stdout == ""
    expect result.stderr.starts_with("invoices: agreements.txt:10: ")
  })
}

const two_agreements = """
  firm Northwind
    taxed VAT
  currency EUR
  tax VAT
    2020-01-01 rate 20
  tax Export
    2020-01-01 rate 0
  customer a A Ltd
    agreement web monthly
      2026-01-01 start Basic at 30.00
    agreement mail monthly
      2026-01-01 start Mail at 10.00

  """

test "a `taxed` below a customer's agreements stops the run, even if the last has ended"
    with scenarios {
  ending = each("", "2026-01-01 cancel")
  with_agreements("{two_agreements}{ending}\n  # sold abroad\n  taxed Export\n", () => {
    expect run_command("{each("issue", "preview")} --today 2026-01-01") == refused(
      "agreements.txt:15: `taxed` can't follow an agreement's dated lines, so "
        + "move it above the customer's first agreement, or above this agreement's dated lines"
    )
    expect read_file("history.json") is none
  })
}

test "a customer's `taxed` covers each of their agreements that has none" with scenarios {
  text = two_agreements.replace("A Ltd\n", "A Ltd\ntaxed Export\n")
    + "agreement desk monthly\ntaxed VAT\n2026-01-01 start Desk at 50.00\n"
  with_agreements(text, () => {
    expect run_command("issue --today 2026-01-01") == CommandResult {
      stdout: """
        INV-000001  A Ltd                                                 100.00
        Issued 1 invoice for EUR 100.00. The files are in issued/.

        """,
    }

    expect run_command("tax --from 2026-01-01 --to 2026-03-31") == CommandResult {
      stdout: """
        Export at 0% on 40.00                                               0.00
        VAT at 20% on 50.00                                                10.00
        Total tax                                                      EUR 10.00

        """,
    }
  })
}

// An earlier version issued this, from a name and a `taxed` line that are now mistakes.
const desk_history = """
  \{"checksum": 3035266029, "documents": [\{
    "kind": "invoice", "number": 1, "date": "2026-01-01", "currency": "EUR",
    "firm": \{"name": "Northwind", "address": []},
    "customer": "a", "recipient": \{"name": "A Ltd", "address": []},
    "lines": [\{
      "agreement": "desk", "period": \{"from": "2026-01-01", "until": "2026-02-01"},
      "amount": 40.00, "reasons": ["Desk at 12 High St at 40.00, for the whole period"],
      "tax": \{"rate": \{"name": "VAT", "percent": 20.000}, "amount": 8.00}
    }]
  }]}
  """

test "a document from lines that are now mistakes stays, and mending them issues nothing"
    with scenarios {
  mended = """
    firm Northwind
    currency EUR
    tax VAT
      2020-01-01 rate 20
    customer a A Ltd
      agreement desk monthly
        taxed VAT
        2026-01-01 start Desk, 12 High St at 40.00
    """
  with_agreements(mended, () => {
    write_file("history.json", desk_history)
    expect run_command("issue --today 2026-01-02").stdout
      == "Writing issued/INV-000001.txt, which is missing.\nNothing to issue through 2026-01-02.\n"
    expect read_file("history.json") == desk_history
    expect contents("issued/INV-000001.txt").contains("Desk at 12 High St at 40.00,")
    expect run_command(whole_return).stdout.ends_with(" EUR 8.00\n")
  })
}
