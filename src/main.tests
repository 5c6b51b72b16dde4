// These tests run the real main on a simulated machine.
import server/scenarios { run_command }

fn refusal(arguments: Str) -> Text {
  outcome = run_command(arguments)
  expect outcome.exit_code == 2 and outcome.stdout == ""
  outcome.stderr
}

test "bad options are refused" with scenarios {
  scenarios.run(main, autostart: false, () => {
    expect refusal("--supervisor 0 --warmup 1s").contains("--supervisor")
    expect refusal("--supervisor 10 --warmup=-1s").contains("has to be a length of time")
    expect refusal("--supervisor 10 --warmup 1s") == "retire: no process has the pid 10\n"
  })
}
