import server/scenarios { run_command }
import ./terminal_player { on_machine }

test "the command line has help, and refuses what it doesn't know" with scenarios {
  on_machine(() => {
    (help, unknown, bare) = (run_command("--help"), run_command("--fast"), run_command("--logbook"))
    expect help.exit_code == 0 and help.stdout.contains("--logbook FILE")
    expect unknown.exit_code == 2 and unknown.stderr.contains("unknown option --fast")
    expect bare.exit_code == 2 and bare.stderr.contains("needs a value")
  })
}
