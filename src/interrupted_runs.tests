// Whole runs that are cut off by a kill, a power cut, a failing disk or a closed output.
import server/scenarios { check_all_or_nothing, run_command, start_command, write_file }
import ./run_helpers { two_customers, with_agreements }

test "whatever fails, a run issues everything once or nothing" with scenarios {
  with_agreements(two_customers, () => {
    _ = run_command("issue --today 2020-05-01")
    write_file("agreements.txt", two_customers + "2020-04-21 cancel\n")
    check_all_or_nothing("issue --today 2020-05-05", reads: ["preview --today 2020-05-05"])
  })
}

test "an invoice is still reported if its run's output was lost" with scenarios {
  with_agreements(two_customers, () => {
    first = start_command("issue --today 2020-04-01")
    first.close_output()
    expect first.wait_for_exit(1m) == 1
    expect run_command("issue --today 2020-04-01").stdout.contains("INV-000001")
    expect first.stderr().contains("What was due has been issued.")
  })
}

// The second run is the first one's recovery, which can fail too.
test "whatever fails, some run names each document that's issued" with scenarios {
  with_agreements(two_customers, () => {
    _ = run_command("issue --today 2020-05-01")
    write_file("agreements.txt", two_customers + "2020-04-21 cancel\n")
    command = "issue --today 2020-05-05"
    var output = simulate(() => run_command(command).stdout + run_command(command).stdout)
    output.add(run_command(command).stdout)
    expect output.contains("INV-000002") and output.contains("CRN-000001")
  })
}
