// These tests pause a run on a simulated machine, change its folder, and start another. Simulated
// runs all have one working folder, so test/overlap.py has the cases with two.
import io
import sim
import server/scenarios { CommandResult, main_host, read_file, run_command, write_file }
import ./main

const agreements = """
  firm Northwind
  currency EUR
  customer a A Ltd
    agreement web monthly
      2026-01-01 start Basic at 30

  """

fn with_tool(scene: fn()) {
  scenarios.run(main.main, autostart: false, files: [("agreements.txt", agreements)], scene)
}

// It's more than any of these runs makes.
const max_file_operations = 70

test "no number is used twice if issued/ is moved during a run" with scenarios {
  set_time_limit(120s)
  with_tool(() => {
    _ = run_command("issue --today 2026-01-01")
    (first, second) = sim.pause_at_file_operation(
      each(1..=max_file_operations),
      1m,
      () => run_command("issue --today 2026-02-01"),
      _ => {
        main_host().run_function(() => io.rename("issued", "sent"))
        run_command("issue --today 2026-03-01")
      },
    )

    expect (first.stdout + (second?.stdout else "")).count("INV-000002  A Ltd") == 1
    expect run_command("issue --today 2026-03-01").exit_code == 0
  })
}
