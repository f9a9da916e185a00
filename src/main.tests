// These tests run the real main on a simulated machine.
import server/scenarios {
  CommandResult, check_all_or_nothing, check_concurrent, read_file, remove_file, run_command,
  start_command, write_file,
}
import ./run_helpers { contents, one_agreement, previewed, refused, two_customers, with_agreements }

test "a preview explains what's due" with scenarios {
  with_agreements(two_customers, () => {
    expect run_command("preview --today 2020-03-31")
      == CommandResult { stdout: "Nothing to issue through 2020-03-31.\n" }
    expect run_command("preview --today 2020-04-01") == CommandResult {
      stdout: """
        Invoice INV-000001                                            2020-04-01

        From: Northwind
        To:   Acme Ltd
        Ref:  acme

        web, 2020-04-01 to 2020-04-30                                      30.00
            Basic at 30.00, for the whole period

        Total due                                                      EUR 30.00
        ------------------------------------------------------------------------
        Would issue 1 invoice for EUR 30.00.
        This is a preview, and nothing has been issued.

        """,
    }
  })
}

test "agreements that are wrong or missing are reported" with scenarios {
  with_agreements(two_customers, () => {
    write_file("agreements.txt", two_customers + "2020-04-31 cancel\n")
    expect run_command("preview")
      == refused("agreements.txt:9: 2020-04-31 isn't a date, such as 2026-01-31")
    write_file("agreements.txt", two_customers.replace("currency EUR", ""))
    expect run_command("issue") == refused("agreements.txt: it needs a line such as `currency EUR`")
    expect read_file("history.json") is none
    remove_file("agreements.txt")
    expect run_command("preview") == refused("agreements.txt: no such file or folder")
  })
}

test "a wrong command line exits with 2" with scenarios {
  with_agreements(two_customers, () => {
    expect run_command(
      each("", "bill", "preview --today 2020-02-30", "preview --today 9999-01-01")
    ).exit_code == 2
  })
}

test "a run issues what the preview showed, and a rerun issues nothing" with scenarios {
  with_agreements(two_customers, () => {
    preview = run_command("preview --today 2020-05-05").stdout
    expect read_file("history.json") is none
    expect run_command("issue --today 2020-05-05") == CommandResult {
      stdout: """
        INV-000001  Bo Bakery                                              12.00
        INV-000002  Acme Ltd                                               60.00
        Issued 2 invoices for EUR 72.00. The files are in issued/.

        """,
    }

    expect previewed(preview)
      == [contents("issued/INV-000001.txt"), contents("issued/INV-000002.txt")]

    saved = contents("history.json")
    expect run_command("{each("issue", "preview")} --today 2020-05-05")
      == CommandResult { stdout: "Nothing to issue through 2020-05-05.\n" }
    expect contents("history.json") == saved
  })
}

test "a backdated cancellation gets a credit note, and leaves the invoice alone" with scenarios {
  with_agreements(two_customers, () => {
    _ = run_command("issue --today 2020-05-01")
    invoice = contents("issued/INV-000001.txt")
    write_file("agreements.txt", two_customers + "2020-04-21 cancel\n")
    expect run_command("issue --today 2020-05-05").stdout
      .contains("Issued 1 invoice for EUR 12.00 and 1 credit note for EUR 40.00.")
    expect contents("issued/CRN-000001.txt").contains("Already invoiced 30.00 on INV-000001")
    expect contents("issued/INV-000001.txt") == invoice
  })
}

test "whatever fails, a run issues everything once or nothing" with scenarios {
  with_agreements(two_customers, () => {
    _ = run_command("issue --today 2020-05-01")
    write_file("agreements.txt", two_customers + "2020-04-21 cancel\n")
    check_all_or_nothing("issue --today 2020-05-05", reads: ["preview --today 2020-05-05"])
  })
}

test "an invoice is still reported if its run's output was lost" with scenarios {
  with_agreements(two_customers, () => {
    first = start_command("issue --today 2020-04-01")
    first.close_output()
    expect first.wait_for_exit(1m) == 1
    expect run_command("issue --today 2020-04-01").stdout.contains("INV-000001")
    expect first.stderr().contains("What was due has been issued.")
  })
}

// The second run is the first one's recovery, which can fail too.
test "whatever fails, some run names each document that's issued" with scenarios {
  with_agreements(two_customers, () => {
    _ = run_command("issue --today 2020-05-01")
    write_file("agreements.txt", two_customers + "2020-04-21 cancel\n")
    command = "issue --today 2020-05-05"
    var output = simulate(() => run_command(command).stdout + run_command(command).stdout)
    output.add(run_command(command).stdout)
    expect output.contains("INV-000002") and output.contains("CRN-000001")
  })
}

test "two commands at once act as if one ran after the other" with scenarios {
  (first, second) = (each("issue", "preview"), each("issue", "preview"))
  with_agreements(
    two_customers,
    () => check_concurrent("{first} --today 2020-05-05", "{second} --today 2020-05-05"),
  )
}

// The simulated clock starts at 09:00 UTC on 2027-03-01, when it's still February at UTC-10.
test "without --today, a run has the machine's local date" with scenarios {
  (zone_name, today, tomorrow) =
    each(("UTC0", "2027-03-01", "2027-03-02"), ("HST10", "2027-02-28", "2027-03-01"))
  files: [(Str, [u8])] = [("agreements.txt", two_customers)]
  scenarios.run(main, autostart: false, settings: ["TZ={zone_name}"], files: files, () => {
    expect run_command("issue --today {tomorrow}")
      == refused("{tomorrow} hasn't come yet, so it can only be previewed")
    expect run_command("issue --allow-old").exit_code == 0
    expect contents("issued/INV-000001.txt").lines()[0].ends_with(today)
    expect run_command("issue --today {today}").stdout == "Nothing to issue through {today}.\n"
  })
}

test "a # that would cut a name or an address short stops the run" with scenarios {
  with_agreements(two_customers, () => {
    (lines, number) = each(("Shop # 4 Ltd", 6), ("Acme Ltd\naddress Suite # 4, High St", 7))
    write_file("agreements.txt", two_customers.replace("Acme Ltd", lines))
    expect run_command("{each("issue", "preview")} --today 2020-04-01") == refused(
      "agreements.txt:{number}: a lone # can't be in a name or an address, "
        + "so write `#4` with no space, or put the comment on a line of its own"
    )
    expect read_file("history.json") is none
  })
}

test "a #4 is printed, and a comment elsewhere isn't" with scenarios {
  with_agreements(two_customers, () => {
    write_file(
      "agreements.txt",
      """
        firm Northwind
        currency EUR # euros
        # pays late
        customer a Shop #4 Ltd
          address Suite #4, High St
          agreement web monthly # by phone
            2026-01-05 start Basic at 30.00 # list price
        """,
    )
    expect run_command("issue --today 2026-01-06") == CommandResult {
      stdout: """
        INV-000001  Shop #4 Ltd                                            30.00
        Issued 1 invoice for EUR 30.00. The files are in issued/.

        """,
    }

    invoice = contents("issued/INV-000001.txt")
    expect invoice.contains("To:   Shop #4 Ltd\n      Suite #4, High St\n")
    expect not ["euros", "late", "phone", "list"].any(word => invoice.contains(word))
  })
}

table Piece   | spelling: Str | is_space: Bool {
  letters     | "Shop"        | false
  digit       | "4"           | false
  hash        | "#"           | false
  punctuation | ",;/\"'\\"    | false
  wide        | "Café東京"    | false
  long        | "Llanfairpwllgwyngyllgogerychwyrndrobwllllantysiliogogogoch" | false
  space       | " "           | true
  tab         | "\t"          | true
  no_break    | "\u{a0}"      | true
}

type Pieces = List<Piece> where it.size <= 8

test "any name, address or payment detail is printed whole, or else its line is refused" (
  left: Pieces,
  right: Pieces,
) with scenarios {
  set_time_limit(120s)
  pieces = left + [Piece.hash] + right
  spaced = pieces.map(piece => if piece.is_space { " " } else { piece.spelling }).join("")
  words = spaced.words().list()
  for at in 0..5 {
    var written: List<Text> = ["Firm", "Here", "Bank", "Customer", "There"]
    var shown = copy written
    written[at] = pieces.map(piece => piece.spelling).join("")
    shown[at] = words.join(" ")
    with_agreements(two_customers, () => {
      write_file(
        "agreements.txt",
        """
          firm {written[0]}
          address {written[1]}
          pay {written[2]}
          customer a {written[3]}
          address {written[4]}
          currency EUR
          agreement web monthly
          2020-04-01 start Basic at 30
          """,
      )
      result = run_command("issue --today 2020-04-01")
      if read_file("issued/INV-000001.txt") is some(invoice) {
        expect invoice.split_text("\n\n")[1]
          == "From: {shown[0]}\n      {shown[1]}\nTo:   {shown[3]}\n      {shown[4]}\nRef:  a"
        expect invoice.ends_with(" EUR 30.00\n\nPay:  {shown[2]}\n")
      } else {
        expect result.stderr.starts_with("invoices: agreements.txt:{at + 1}: ")
      }

      // What follows a lone # may be private, and nothing else is a reason to refuse.
      expect result.exit_code == if words.has("#") { 1 } else { 0 }
    })
  }
}

test "a second price on a line stops the run" with scenarios {
  (lines, number) = each(
    ("start Basic at 30.00 #was at 25.00", 5),
    ("start Basic at 30.00 2026-03-01 change Pro at 50.00", 5),
    ("start Basic at 30.00\n2026-06-01 change Pro at 50.00, was at 45.00", 6),
    ("start Desk at 12 High St at 40.00\n2026-01-01 cancel", 5),
  )
  with_agreements(one_agreement("2026-01-01 {lines}"), () => {
    result = run_command("{each("issue", "preview")} --today 2026-01-01")
    expect result.exit_code == 1 and result.stdout == ""
    expect result.stderr.starts_with("invoices: agreements.txt:{number}: ")
    expect read_file("history.json") is none
  })
}

test "a plan's name may have `at` before a word, and a comment may have a price" with scenarios {
  text = one_agreement("2026-01-01 start Support at home 24/7 at 30.00 # was at 25.00")
  with_agreements(text, () => {
    expect run_command("issue --today 2026-01-01") == CommandResult {
      stdout: """
        INV-000001  A Ltd                                                  30.00
        Issued 1 invoice for EUR 30.00. The files are in issued/.

        """,
    }
  })
}
