// What the real main refuses at the start. The tests in command/ go on from there.
import server/scenarios { run_command }

// Of two uses of an option, the later one counts.
fn refusal(arguments: Str) -> Text {
  outcome =
    run_command("--supervisor 10 --ceiling 1G --min-ready 2 --warmup 1s --state s {arguments}")
  expect outcome.exit_code == 2 and outcome.stdout == ""
  outcome.stderr
}

test "bad options are refused" with scenarios {
  scenarios.run(main, autostart: false, files: [("bad", "# tonight\n20:00 21:00\n")], () => {
    expect refusal("--supervisor 0").contains("--supervisor")
    expect refusal("--warmup=-1s").contains("has to be a length of time")
    expect refusal("--interval 0s").contains("has to be more than zero")
    expect refusal("--kill-after 0s").contains("has to be more than zero")
    expect refusal("--check probe --check-every 0s").contains("has to be more than zero")
    expect refusal("--check-every 1s").contains("--check-every needs --check")
    expect refusal("--check probe --replace-after 0s").contains("has to be more than zero")
    expect refusal("--replace-after 1s").contains("--replace-after needs --check")
    Exec.only_scripts = true
    expect refusal("--check ./absent").starts_with("retire: --check: no such file")
    expect refusal("--min-ready=-1").contains("--min-ready")
    expect refusal("--ceiling lots").contains("must be a size")
    expect refusal("--ceiling 0").contains("must be a size")
    expect refusal("--busy bad").starts_with("retire: --busy: line 2: expected two times")
    expect refusal("--busy absent").contains("no such file")
    expect refusal("") == "retire: no process has the pid 10\n"
  })
}

test "--signal kill is refused, with the names that would do" with scenarios {
  scenarios.run(main, autostart: false, () => {
    expect refusal("--signal kill").contains("term, int, quit, hup, usr1, usr2")
  })
}

test "a busy file with a remark in Latin-1 is refused" with scenarios {
  scenarios.run(main, autostart: false, () => {
    period = "2027-11-02T20:00:00Z 2027-11-02T21:00:00Z"
    scenarios.write_file("busy", concat([period, " Qu", [0xe9], "bec\n"]))
    expect refusal("--busy busy").contains("isn't UTF-8 text")
  })
}

expect Ceiling.read("1.5G") == Ceiling { bytes: 3 << 29 }
