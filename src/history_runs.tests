// Whole runs in a folder whose history or documents' files are damaged, lost or out of date.
import file_details
import io
import system
import server/scenarios { main_host, read_file, remove_file, run_command, write_file }
import ./run_helpers {
  contents, one_agreement, refused, taxed_customers, two_customers, whole_return, with_agreements,
}

// Returns the history as the program saved it before it had checksums.
fn without_checksum(history: Str) -> Text {
  history.lines().filter(line => not line.contains(`"checksum"`)).join("\n")
}

test "a damaged history is refused, and left as it is" with scenarios {
  with_agreements(two_customers, () => {
    _ = run_command("issue --today 2020-04-01")
    saved = each(contents("history.json"), without_checksum(contents("history.json")))
    remove_file("issued/INV-000001.txt")  // The damage has to show without this to compare with.
    damaged = each(
      "",
      saved.first_bytes(100),
      saved.replace(`"number": 1`, `"number": 2`),
      saved.replace(`"amount": 30.00`, `"amount": -30.00`),
      saved.replace("2020-05-01", "0000-01-01"),
    )
    write_file("history.json", damaged)
    result = run_command("issue --today 2020-05-01")
    expect result.exit_code == 1 and result.stderr.starts_with("invoices: history.json is damaged")
    expect contents("history.json") == damaged
  })
}

test "an amount that's been changed in the history isn't billed again" with scenarios {
  with_agreements(two_customers, () => {
    _ = run_command("issue --today 2020-06-01")
    damaged = contents("history.json").replace(`"amount": 30.00`, `"amount": 3.00`)
    command = "{each("issue", "preview")} --today 2020-06-01"
    write_file("history.json", without_checksum(damaged))
    expect run_command(command) == refused(
      "issued/INV-000002.txt doesn't match history.json, so restore whichever has been changed"
    )

    // Nor is a lost file written again with that amount.
    write_file("history.json", damaged)
    remove_file("issued/INV-000002.txt")
    expect run_command(command)
      == refused("history.json is damaged, so restore it from a backup: its checksum is wrong")
    expect contents("history.json") == damaged
    expect read_file("issued/INV-000002.txt") is none and read_file("issued/INV-000003.txt") is none
  })
}

test "a due date or an account that's been changed in the history isn't written again"
    with scenarios {
  text = one_agreement("2026-01-05 start Basic at 30.00")
    .replace("Northwind", "Northwind\nterms 30\npay Account 4417 at Quay")
  with_agreements(text, () => {
    _ = run_command("issue --today 2026-01-06")
    saved = contents("history.json")
    (was, now) = each((`"due_date": "2026-02-05"`, `"due_date": "2026-02-06"`), ("17 at", "18 at"))
    write_file("history.json", saved.replace(was, now))
    remove_file("issued/INV-000001.txt")
    result = run_command("issue --today 2026-01-06")
    expect result.exit_code == 1 and result.stderr.ends_with("its checksum is wrong\n")
  })
}

test "a history whose total for a period no run can have issued is refused" with scenarios {
  with_agreements(two_customers, () => {
    _ = run_command("issue --today 2020-05-01")

    // April is now there twice, at the highest price, and there's nothing to compare that with.
    damaged = without_checksum(contents("history.json"))
      .replace(`"amount": 30.00`, `"amount": 999999999.99`)
      .replace(`"from": "2020-05-01"`, `"from": "2020-04-01"`)
      .replace(`"until": "2020-06-01"`, `"until": "2020-05-01"`)
    write_file("history.json", damaged)
    remove_file("issued/INV-000001.txt")
    expect run_command("issue --today 2020-05-01") == refused(
      "history.json is damaged, so restore it from a backup: "
        + "its total for acme web, 2020-04-01 to 2020-04-30 is impossible"
    )
    expect contents("history.json") == damaged
  })
}

test "a history whose tax no run can have issued is refused" with scenarios {
  with_agreements(taxed_customers, () => {
    _ = run_command("issue --today 2026-01-05")
    unchecked = without_checksum(contents("history.json"))
    write_file("history.json", unchecked.replace("2.01", each("2.00", "2.02")))
    remove_file("issued/INV-000001.txt")
    result = run_command("issue --today 2026-01-05")
    expect result.exit_code == 1 and result.stderr.ends_with("is impossible\n")
  })
}

test "a return refuses a damaged record as a preview does, even outside its range" with scenarios {
  with_agreements(taxed_customers, () => {
    _ = run_command("issue --today 2026-01-05")
    name = each("history.json", "issued/INV-000001.txt", "issued/INV-000002.txt")
    write_file(name, (read_file(name) else "Unrecorded").replace("2.01", "2.00"))
    result = run_command(each(whole_return, "tax --from 2020-01-01 --to 2020-01-01"))
    expect result.exit_code == 1 and result == run_command("preview")
  })
}

test "a history without a checksum is given one with its next document" with scenarios {
  with_agreements(two_customers, () => {
    _ = run_command("issue --today 2020-04-01")
    write_file("history.json", without_checksum(contents("history.json")))
    expect run_command("issue --today 2020-05-01").stdout.contains("1 invoice for EUR 30.00.")
    expect contents("history.json").contains(`"checksum"`)
  })
}

test "a history that's lost or out of date doesn't lead to a number being used twice"
    with scenarios {
  with_agreements(two_customers, () => {
    _ = run_command("issue --today 2020-04-01")
    backup = contents("history.json")
    _ = run_command("issue --today 2020-05-01")

    advice = "isn't in history.json, so restore the latest copy of that file"
    write_file("history.json", backup)
    expect run_command("issue") == refused("issued/INV-000002.txt {advice}")
    remove_file("history.json")
    expect run_command("preview") == refused("issued/INV-000001.txt {advice}")
  })
}

test "a link to a history that isn't there doesn't start the billing over" with scenarios {
  with_agreements(two_customers, () => {
    _ = run_command("issue --today 2020-04-01")
    remove_file("issued/INV-000001.txt")
    main_host().run_function(() => {
      io.rename("history.json", "moved.json")
      file_details.make_symlink("shared.json", "history.json")
    })

    expect run_command("issue --today 2020-05-01")
      == refused("history.json: no such file or folder")
  })
}

test "what's there but can't be read is never taken to be absent" with scenarios {
  with_agreements(two_customers, () => {
    _ = run_command("issue --today 2020-04-01")
    name = each("history.json", "issued", "issued/INV-000001.txt")
    is_broken_link = each(true, false)
    main_host().run_function(() => {
      path = system.any_path(name)
      if is_broken_link {
        io.rename(path, "moved")
        file_details.make_symlink("nowhere", path)
      } else {
        file_details.chmod(path, 0)
      }
    })

    result = run_command("{each("issue", "preview")} --today 2020-05-01")
    expect result.exit_code == 1 and result.stdout == ""
    expect result.stderr.replace("/:", ":").starts_with("invoices: {name}: ")
  })
}

test "a lost file is written again as it was, whatever the agreements now say" with scenarios {
  with_agreements(two_customers, () => {
    _ = run_command("issue --today 2020-04-01")
    invoice = contents("issued/INV-000001.txt")
    remove_file("issued/INV-000001.txt")
    write_file("agreements.txt", two_customers.replace("Acme Ltd", "Apex").replace("Basic", "Lite"))
    expect run_command("issue --today 2020-04-02").stdout
      == "Writing issued/INV-000001.txt, which is missing.\nNothing to issue through 2020-04-02.\n"
    expect contents("issued/INV-000001.txt") == invoice
  })
}

test "a document's file that's been changed is reported, and never replaced" with scenarios {
  with_agreements(two_customers, () => {
    _ = run_command("issue --today 2020-04-01")
    invoice = contents("issued/INV-000001.txt")
    changed = each("", invoice.replace("30.00", "20.00"), invoice + "Paid\n")
    write_file("issued/INV-000001.txt", changed)
    expect run_command("{each("issue", "preview")} --today 2020-05-01") == refused(
      "issued/INV-000001.txt doesn't match history.json, so restore whichever has been changed"
    )
    expect contents("issued/INV-000001.txt") == changed

    remove_file("issued/INV-000001.txt")
    expect run_command("issue --today 2020-05-01").exit_code == 0
    expect contents("issued/INV-000001.txt") == invoice
  })
}

test "other files in issued/ are left alone" with scenarios {
  with_agreements(two_customers, () => {
    _ = run_command("issue --today 2020-04-01")
    name = each("notes.txt", "INV-000009.pdf", "INV-draft.txt", "PO-000009.txt")
    write_file("issued/{name}", "mine")
    expect run_command("issue --today 2020-05-01").exit_code == 0
    expect contents("issued/{name}") == "mine"
  })
}
