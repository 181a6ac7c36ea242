// These tests run the real main on a simulated machine.
import server/scenarios { CommandResult, run_command, write_file }

const desks_2026: [u8] = embed "../examples/desks-2026.scheme"

fn with_tool(scene: fn()) {
  scenarios.run(main, autostart: false, () => {
    write_file("2026", desks_2026)
    scene()
  })
}

fn bad_input(message: Str) -> CommandResult {
  CommandResult { exit_code: 2, stderr: "partno: {message}\n" }
}

test "a scheme that can't be read stops the command" with scenarios {
  with_tool(() => {
    expect run_command("check missing") == bad_input("missing: no such file or folder")
    write_file("typo", "segment top\n  L laminate\nforbid top=glas\n")
    expect run_command("check typo") == bad_input("typo:3: top=glas isn't a choice above this line")
  })
}

test "check passes the example scheme" with scenarios {
  with_tool(() => {
    expect run_command("check 2026") == CommandResult { stdout: "ok: 7 segments\n" }
  })
}
