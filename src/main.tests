// Runs the real main on a simulated machine. Each command's tests are in commands/, and this has
// what they share, and the tests that span several commands.
import server/scenarios { CommandResult, run_command, write_file }
import ./model

const desks_2026: [u8] = embed "../examples/desks-2026.scheme"
const desks_2027: [u8] = embed "../examples/desks-2027.scheme"
const revision: [u8] = embed "../examples/2026-to-2027.plan"

// LWN is laminate and walnut, or linoleum and natural.
pub const two_ways = """
  segment top
    L  laminate
    LW linoleum
  segment finish
    WN walnut
    N  natural
  forbid top=linoleum finish=natural
  """

// What every command says of that code.
pub const lwn_readings = "LWN can be read two ways: L|WN (top=laminate finish=walnut) or LW|N (top=linoleum finish=natural)"

// Runs the scene on a machine that has the example files, as 2026, 2027 and revision.
pub fn with_tool(scene: fn()) {
  scenarios.run(main, autostart: false, () => {
    write_file("2026", desks_2026)
    write_file("2027", desks_2027)
    write_file("revision", revision)
    scene()
  })
}

// What a command does when it prints these lines on standard output.
pub fn prints(exit_code: u8, lines: Str) -> CommandResult {
  CommandResult { exit_code, stdout: "{lines}\n" }
}

// What `build` does when it refuses.
pub fn refused(reasons: [Str]) -> CommandResult {
  CommandResult { exit_code: 1, stderr: reasons.map(reason => "partno: {reason}\n").join("") }
}

// What a command does when it can't be tried at all.
pub fn bad_input(message: Str) -> CommandResult {
  CommandResult { exit_code: 2, stderr: "partno: {message}\n" }
}

// Writes the text as a cell of CSV.
pub fn as_cell(text: Str) -> Text {
  if not [",", `"`, "\r", "\n"].any(special => text.contains(special)) { return text }
  `"` + text.replace(`"`, `""`) + `"`
}

test "a scheme that can't be read stops the command" with scenarios {
  with_tool(() => {
    expect run_command("check missing") == bad_input("missing: no such file or folder")
    write_file("typo", "segment top\n  L laminate\nforbid top=glas\n")
    expect run_command("check typo") == bad_input("typo:3: top=glas isn't a choice above this line")
    write_file("typo", "segment top\n  L laminate\n  G glass\n\nforbid top=glas\n")
    expect run_command("check typo") == bad_input("typo:5: top=glas isn't a choice above this line")
  })
}

test "a ban isn't lost because the line above it ends with a bare CR" with scenarios {
  with_tool(() => {
    write_file("pasted", "segment top\nL laminate\nG glass Glass\rforbid top=glass\n")
    expect run_command("build pasted top=glass")
      == bad_input("pasted:3: this has a line break in it that isn't LF or CR LF")
  })
}

test "a built code that's empty isn't lost on its way to decode or convert" with scenarios {
  with_tool(() => {
    write_file("extras", "segment tray\n\"\" none\nT tray\ndefault none")
    built = run_command("build extras")
    expect run_command("decode extras", input: built.stdout) == prints(0, "\"\"\n  \"\"  tray=none")
    expect run_command("convert extras extras", input: built.stdout) == prints(0, `"" -> ""`)
  })
}

test "whatever build prints, decode reads back as the same choices" (seed: u32) with scenarios {
  sketch = model.sketch(seed)
  desks = sketch.desks().filter(desk => sketch.desk_with(desk.code) is not none)
  with_tool(() => {
    write_file("random", sketch.text())
    codes = desks.map(desk => run_command("build random {desk.labels.join(" ")}").stdout)
    decoded = run_command("decode random", input: codes.join(""))
    expect decoded.exit_code == 0
    expect decoded.stdout.words().filter(word => word.contains("=")).join(" ")
      == desks.flat_map(desk => desk.labels).join(" ")
  })
}
