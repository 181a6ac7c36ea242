// These tests run the real main on a simulated machine.
import shlex
import server/scenarios { CommandResult, run_command, write_file }
import ./model

const desks_2026: [u8] = embed "../examples/desks-2026.scheme"
const desks_2027: [u8] = embed "../examples/desks-2027.scheme"
const revision: [u8] = embed "../examples/2026-to-2027.plan"

fn with_tool(scene: fn()) {
  scenarios.run(main, autostart: false, () => {
    write_file("2026", desks_2026)
    write_file("2027", desks_2027)
    write_file("revision", revision)
    scene()
  })
}

fn bad_input(message: Str) -> CommandResult {
  CommandResult { exit_code: 2, stderr: "partno: {message}\n" }
}

test "a scheme that can't be read stops the command" with scenarios {
  with_tool(() => {
    expect run_command("check missing") == bad_input("missing: no such file or folder")
    write_file("typo", "segment top\n  L laminate\nforbid top=glas\n")
    expect run_command("check typo") == bad_input("typo:3: top=glas isn't a choice above this line")
  })
}

test "a ban isn't lost because the line above it ends with a bare CR" with scenarios {
  with_tool(() => {
    write_file("pasted", "segment top\nL laminate\nG glass Glass\rforbid top=glass\n")
    expect run_command("build pasted top=glass")
      == bad_input("pasted:3: this has a line break in it that isn't LF or CR LF")
  })
}

test "check passes the example schemes" with scenarios {
  with_tool(() => {
    expect run_command(each("check 2026", "check 2027"))
      == CommandResult { stdout: "ok: no code can be read two ways\n" }
  })
}

// What a command does when it prints these lines on standard output.
fn prints(exit_code: u8, lines: Str) -> CommandResult {
  CommandResult { exit_code, stdout: "{lines}\n" }
}

test "decode explains the spec's example, however it's typed" with scenarios {
  with_tool(() => {
    expected = prints(0, """
      DK6030LWN-E2
        DK   family=desk     Straight desk
        60   width=60in      60 inches wide
        30   depth=30in      30 inches deep
        L    top=laminate    Laminate
        WN   finish=walnut   Walnut print
        -E2  legs=electric2  Electric, two motors
        ""   grommet=none    No cable hole
      """)
    expect run_command("decode 2026 DK6030LWN-E2") == expected
    expect run_command("decode 2026", input: "\r\n dk6030lwn-e2 \r\n") == expected
  })
}

test "decode says why each bad code is refused, and goes on" with scenarios {
  with_tool(() => {
    input = "X\u{1b}\nDK6030LOK-F\nDK60\nDK6030GC-FG\nCN4230GC-C\nRD36GF-P\n"
    expect run_command("decode 2026", input: input) == prints(1, """
      X\u{fffd} is refused
        at the start, expected family (DK, CN, RD), but found X\u{fffd}
      DK6030LOK-F is refused
        after DK6030L, expected finish (WH, WN, CH), but found OK-F
      DK60 is refused
        after DK60, expected depth (24, 30), but the code ends
      DK6030GC-FG is refused
        after DK6030GC-F, expected the end, but found G
      CN4230GC-C is refused
        top=glass with legs=crank can't be built: a lifting frame can't be screwed to glass
        family=corner with width=42in with depth=30in can't be built: the return leaves no knee room
      RD36GF-P
        RD  family=round    Round meeting table
        36  width=36in      36 inches across
        G   top=glass       Tempered glass
        F   finish=frosted  Frosted
        -P  legs=pedestal   Pedestal base
      """)
  })
}

test "decode doesn't say that a code has to end where an optional segment may follow"
    with scenarios {
  with_tool(() => {
    expect run_command("decode 2027 DK-60X30-LWA-FG") == prints(1, """
      DK-60X30-LWA-FG is refused
        after DK-60X30-LWA-F, expected grommet (-G) or the end, but found G
      """)
    write_file("optional", "segment edge\n\"\" flat\nB beveled\nsegment top\nL laminate\nG glass")
    expect run_command("decode optional XL") == prints(1, """
      XL is refused
        at the start, expected edge (B) or top (L, G), but found XL
      """)
  })
}

// LWN is laminate and walnut, or linoleum and natural.
const two_ways = """
  segment top
    L  laminate
    LW linoleum
  segment finish
    WN walnut
    N  natural
  forbid top=linoleum finish=natural
  """

test "decode gives both readings of an ambiguous code, even if one is banned" with scenarios {
  with_tool(() => {
    write_file("two", two_ways)
    expect run_command("decode two LWN") == prints(1, """
      LWN is refused
        LWN can be read two ways: L|WN (top=laminate finish=walnut) or LW|N (top=linoleum finish=natural)
      """)
    expect run_command("decode two LWWN")
      == prints(0, "LWWN\n  LW  top=linoleum\n  WN  finish=walnut")
  })
}

fn refused(reasons: [Str]) -> CommandResult {
  CommandResult { exit_code: 1, stderr: reasons.map(reason => "partno: {reason}\n").join("") }
}

test "build makes the spec's example, and fills in defaults" with scenarios {
  with_tool(() => {
    expect run_command("build 2026 legs=electric2 finish=walnut") == prints(0, "DK6030LWN-E2")
    expect run_command("build 2026") == prints(0, "DK6030LWH-F")
    expect run_command("build 2026 family=round width=48in top=glass") == prints(0, "RD48GC-P")
  })
}

test "a built code that's empty isn't lost on its way to decode or convert" with scenarios {
  with_tool(() => {
    write_file("extras", "segment tray\n\"\" none\nT tray\ndefault none")
    built = run_command("build extras")
    expect run_command("decode extras", input: built.stdout) == prints(0, "\"\"\n  \"\"  tray=none")
    expect run_command("convert extras extras", input: built.stdout) == prints(0, `"" -> ""`)
  })
}

test "whatever build prints, decode reads back as the same choices" (seed: u32) with scenarios {
  sketch = model.sketch(seed)
  desks = sketch.desks().filter(desk => sketch.desk_with(desk.code) is not none)
  with_tool(() => {
    write_file("random", sketch.text())
    codes = desks.map(desk => run_command("build random {desk.labels.join(" ")}").stdout)
    decoded = run_command("decode random", input: codes.join(""))
    expect decoded.exit_code == 0
    expect decoded.stdout.words().filter(word => word.contains("=")).join(" ")
      == desks.flat_map(desk => desk.labels).join(" ")
  })
}

test "build names the choices that clash, and doesn't swap a default to avoid one" with scenarios {
  with_tool(() => {
    expect run_command("build 2026 family=corner width=42in") == refused([
      "family=corner with width=42in with depth=30in (the default) can't be built: the return leaves no knee room",
    ])
    expect run_command("build 2026 finish=oak width=72in legs=electric") == refused([
      "finish=oak isn't offered with top=laminate (the default): choose from white, walnut, cherry",
      "width=72in with legs=electric can't be built: one motor can't lift a 72 inch top",
    ])
    expect run_command("build 2026 family=round depth=24in top=glass top=veneer colour=red")
      == refused([
        "colour=red isn't in this scheme",
        "width has no default: choose from 36in, 48in",
        "depth=24in isn't offered with family=round: there's no depth to choose",
        "top=glass and top=veneer can't both be chosen",
      ])
    expect run_command("build 2026 walnut")
      == bad_input("expected SEGMENT=CHOICE, but found `walnut`")
  })
}

test "build doesn't issue a code that reads two ways" with scenarios {
  with_tool(() => {
    write_file("two", two_ways)
    expect run_command("build two top=laminate finish=natural") == prints(0, "LN")
    expect run_command("build two top=laminate finish=walnut") == refused([
      "LWN can be read two ways: L|WN (top=laminate finish=walnut) or LW|N (top=linoleum finish=natural)",
    ])
  })
}

test "check shows a code that reads two ways, even if one way is banned" with scenarios {
  with_tool(() => {
    write_file("two", two_ways)
    expect run_command("check two") == prints(
      1,
      "LWN can be read two ways: L|WN (top=laminate finish=walnut) or LW|N (top=linoleum finish=natural)",
    )
  })
}

test "check shows the first desk with a fault that only some kinds of part have" with scenarios {
  with_tool(() => {
    var parts = "", finishes = ""
    for part in 0..4 {
      parts.add("segment part{part}\nA kind0\nB kind1\nC kind2\nD kind3\n")
      for kind in 0..4 {
        finishes.add("segment finish{part} when part{part}=kind{kind}\n/WH white\n/BK black\n")
      }
    }

    legs = "segment legs when part0=kind0\n-E electric\n-E2 electric2\nsegment legs\n-F fixed\n"
    drawers = "segment drawers when part3=kind3\n2 two\n\"\" none\n"
    write_file("catalog", parts + legs + drawers + finishes)
    expect run_command("check catalog") == prints(
      1,
      "AAAD-E2/WH/WH/WH/WH can be read two ways: A|A|A|D|-E|2|/WH|/WH|/WH|/WH (legs=electric drawers=two) or A|A|A|D|-E2|/WH|/WH|/WH|/WH (legs=electric2 drawers=none)",
    )
  })
}

test "convert keeps each choice under its new code, and says what else differs" with scenarios {
  with_tool(() => {
    expect run_command("convert 2026 2027 DK4824VCH-FG DK6030LWN-E2 RD36GF-P") == prints(0, """
      DK4824VCH-FG -> DK-48X24-VCH-F-G
      DK6030LWN-E2 -> DK-60X30-LWA-E2B
        added handset=basic (Up and down buttons), the new scheme's default
      RD36GF-P -> RD-36-GFR-P
        finish=frosted was "Frosted" and is now "Acid etched"
      """)
  })
}

test "convert lists every discontinued choice, and doesn't take CH for charcoal" with scenarios {
  with_tool(() => {
    input = "DK4230LCH-C\nCN6030LWH-E\nDK6030GC-E\nDK6030LWH-F\n"
    expect run_command("convert 2026 2027", input: input) == prints(1, """
      DK4230LCH-C is refused
        width=42in is discontinued
        legs=crank is discontinued
        finish=cherry is discontinued with top=laminate: choose from white, walnut, charcoal
      CN6030LWH-E is refused
        family=corner with legs=electric can't be built: a corner frame needs two motors
      DK6030GC-E is refused
        in the old scheme, top=glass with legs=electric can't be built: a lifting frame can't be screwed to glass
      DK6030LWH-F -> DK-60X30-LWH-F
      """)
  })
}

test "convert says which scheme can't read a code, or reads it two ways" with scenarios {
  with_tool(() => {
    write_file("one", "segment top\nL laminate\nsegment finish\n-W walnut")
    write_file("two", two_ways)
    readings = "LWN can be read two ways: L|WN (top=laminate finish=walnut) or LW|N (top=linoleum finish=natural)"
    expect run_command("convert one two L-W") == prints(1, "L-W is refused\n  {readings}")
    expect run_command("convert two one LWN X") == prints(1, """
      LWN is refused
        in the old scheme, {readings}
      X is refused
        in the old scheme, at the start, expected top (L, LW), but found X
      """)
  })
}

test "convert doesn't drop a choice whose whole segment is gone" with scenarios {
  with_tool(() => {
    expect run_command("convert 2027 2026 DK-60X30-LWA-E2M")
      == prints(1, "DK-60X30-LWA-E2M is refused\n  handset=memory is discontinued")
  })
}

test "a replacement is reported on each code that it's used for" with scenarios {
  with_tool(() => {
    options =
      "--replace finish=cherry:finish=walnut --replace legs=crank:legs=electric2,handset=memory"
    expect run_command("convert 2026 2027 {options} DK6030LCH-C DK6030LWH-F DK4230LCH-F DK6030GC-F")
      == prints(1, """
        DK6030LCH-C -> DK-60X30-LWA-E2M
          replaced finish=cherry with finish=walnut, as asked
          replaced legs=crank with legs=electric2 and handset=memory, as asked
        DK6030LWH-F -> DK-60X30-LWH-F
        DK4230LCH-F is refused
          width=42in is discontinued
        DK6030GC-F -> DK-60X30-GCL-F
        """)
  })
}

test "a default that fills in for a dropped choice is reported too" with scenarios {
  with_tool(() => {
    expect run_command("convert 2026 2027 --replace width=42in: DK4230LWH-F") == prints(0, """
      DK4230LWH-F -> DK-60X30-LWH-F
        dropped width=42in, as asked
        added width=60in (60 inches wide), the new scheme's default
      """)
  })
}

test "a choice that's dropped or replaced, and comes back as the default, says so" with scenarios {
  with_tool(() => {
    expect run_command("convert 2026 2027 DK6030LWH-F --replace finish=white:") == prints(0, """
      DK6030LWH-F -> DK-60X30-LWH-F
        dropped finish=white, as asked
        added finish=white (White), the new scheme's default
      """)
    options = "--replace finish=white:grommet=center --replace grommet=none:"
    expect run_command("convert 2026 2027 DK6030LWH-F {options}") == prints(0, """
      DK6030LWH-F -> DK-60X30-LWH-F-G
        replaced finish=white with grommet=center, as asked
        dropped grommet=none, as asked
        added finish=white (White), the new scheme's default
      """)
  })
}

test "a replacement can't override a choice that's kept, or break a ban" with scenarios {
  with_tool(() => {
    expect run_command("convert 2026 2027 --replace legs=crank:width=48in DK6030LWH-C")
      == prints(1, "DK6030LWH-C is refused\n  width=60in and width=48in can't both be chosen")
    expect run_command("convert 2026 2027 --replace legs=crank:legs=electric DK7230LWH-C")
      == prints(1, """
        DK7230LWH-C is refused
          width=72in with legs=electric can't be built: one motor can't lift a 72 inch top
        """)
  })
}

test "a choice that only a replacement rules out isn't called discontinued" with scenarios {
  with_tool(() => {
    expect run_command("convert 2026 2027 DK6030VOK-F --replace top=veneer:") == prints(1, """
      DK6030VOK-F is refused
        finish=oak isn't offered with top=laminate (the default): choose from white, walnut, charcoal
      """)
    expect run_command("convert 2026 2027 DK6030LWH-F --replace top=laminate:top=glass")
      == prints(1, """
        DK6030LWH-F is refused
          finish=white isn't offered with top=glass: choose from clear, frosted
          grommet=none isn't offered with top=glass: there's no grommet to choose
        """)
    expect run_command("convert 2026 2027 DK4230LCH-F --replace width=42in:width=48in")
      == prints(1, """
        DK4230LCH-F is refused
          finish=cherry is discontinued with top=laminate: choose from white, walnut, charcoal
        """)
  })
}

test "a choice that a new segment's default rules out isn't called discontinued" with scenarios {
  with_tool(() => {
    write_file("old", "segment finish\nWH white\nWN walnut")
    write_file(
      "new",
      """
        segment grade
          S standard
          P premium
          default standard
        segment finish when grade=standard
          WH white
        segment finish
          WN walnut
        """,
    )
    expect run_command("convert old new WN") == prints(1, """
      WN is refused
        finish=walnut isn't offered with grade=standard (the default): choose from white
      """)
    expect run_command("convert old new WN --replace finish=walnut:finish=walnut,grade=premium")
      == prints(0, """
        WN -> PWN
          replaced finish=walnut with finish=walnut and grade=premium, as asked
        """)
  })
}

const families = "segment family\nDK desk\nCN corner\nRD round\n"
const frames = "segment frame\nL light\nH heavy\ndefault light\n"

// A tray needs a beam, which comes only with the heavy frame.
const beam_and_tray = """
  segment beam when frame=heavy
    B steel
    default steel
  segment tray when beam=steel
    K keyboard
  """

test "a choice is refused with the choices that leave out a segment that it needs" with scenarios {
  with_tool(() => {
    write_file("old", "{families}segment tray\nK keyboard\n")
    write_file("new", "{families}{frames}{beam_and_tray}")
    write_file(
      "plan",
      "choose frame=light when family=corner\nchoose frame=heavy when family=round\n",
    )
    expect run_command("convert old new --plan plan DKK CNK RDK") == prints(1, """
      DKK is refused
        tray=keyboard isn't offered with frame=light (the default): there's no tray to choose
      CNK is refused
        tray=keyboard isn't offered with frame=light: there's no tray to choose
      RDK -> RDHBK
        added frame=heavy, as asked
        added beam=steel, the new scheme's default
      """)
    expect run_command("build new family=desk frame=light tray=keyboard")
      == refused(["tray=keyboard isn't offered with frame=light: there's no tray to choose"])
  })
}

test "a choice is discontinued with those choices if the old desk had them" with scenarios {
  with_tool(() => {
    write_file("old", "{families}{frames}segment tray\nK keyboard\n")
    write_file("new", "{families}{frames}{beam_and_tray}")
    expect run_command("carry old new --summary", input: "part\nDKLK\nDKHK\nCNLK\n")
      == prints(1, """
        rows 3, same 0, changed 1, refused 2, blank 0
        2 tray=keyboard is discontinued with frame=light: there's no tray to choose
        """)
  })
}

test "each blamed choice is named once, in order, however far back it is" with scenarios {
  with_tool(() => {
    later = """
      segment beam when family=desk frame=heavy
        B steel
        default steel
      segment tray when beam=steel
        K keyboard
        default keyboard
      segment lamp when frame=heavy tray=keyboard
        -L led
      """
    write_file("old", "{families}segment lamp\n-L led\n")
    write_file("new", "{families}{frames}{later}")
    expect run_command("convert old new DK-L RD-L") == prints(1, """
      DK-L is refused
        lamp=led isn't offered with frame=light (the default): there's no lamp to choose
      RD-L is refused
        lamp=led isn't offered with family=round and frame=light (the default): there's no lamp to choose
      """)
  })
}

test "a discontinued choice is still called that once another has been replaced" with scenarios {
  with_tool(() => {
    write_file(
      "old",
      "segment family\nC corner\nsegment top\nL laminate\nsegment finish\nCH cherry",
    )
    write_file(
      "new",
      """
        segment family
          D desk
        segment top when family=desk
          L laminate
          V veneer
        segment finish when top=laminate
          WH white
        segment finish when top=veneer
          CH cherry
        """,
    )
    expect run_command("convert old new CLCH --replace family=corner:family=desk") == prints(1, """
      CLCH is refused
        finish=cherry is discontinued with top=laminate: choose from white
      """)
  })
}

test "a mistyped replacement stops the command" with scenarios {
  with_tool(() => {
    for (option, message) in [
      ("legs=crank:fixed", "expected SEGMENT=CHOICE:SEGMENT=CHOICE, but found `legs=crank:fixed`"),
      ("legs=crnk:legs=fixed", "legs=crnk isn't in the old scheme"),
      ("legs=fixed:legs=crank", "legs=crank isn't in the new scheme"),
      ("legs=crank: --replace legs=crank:legs=fixed", "legs=crank is replaced twice"),
    ] {
      expect run_command("convert 2026 2027 DK6030LWH-F --replace {option}") == bad_input(message)
    }
  })
}

test "a plan replaces a choice only on the old desks that meet its conditions" with scenarios {
  with_tool(() => {
    write_file(
      "plan",
      """
        replace top=veneer with top=laminate when width=48in
        replace finish=cherry with finish=walnut when top=laminate
        """,
    )
    expect run_command("convert 2026 2027 --plan plan DK6030LCH-F DK6030VCH-F DK4830VCH-F")
      == prints(1, """
        DK6030LCH-F -> DK-60X30-LWA-F
          replaced finish=cherry with finish=walnut, as asked
        DK6030VCH-F -> DK-60X30-VCH-F
        DK4830VCH-F is refused
          finish=cherry isn't offered with top=laminate: choose from white, walnut, charcoal
        """)
  })
}

test "a plan that can't be read stops the command" with scenarios {
  with_tool(() => {
    write_file(
      "plan",
      """
        # A condition is about the old desk.
        drop legs=crank
        drop grommet=center when handset=memory
        """,
    )
    command = "convert 2026 2027 DK6030LWH-F"
    expect run_command("{command} --plan plan")
      == bad_input("plan:3: `handset` isn't a segment of the old scheme")
    expect run_command("{command} --plan missing") == bad_input("missing: no such file or folder")
    write_file("empty", "")
    twice = run_command("{command} --plan empty --plan empty")
    expect twice.exit_code == 2 and twice.stdout == "" and twice.stderr.contains("--plan")
  })
}

test "the first line that applies is used, and choose fills only a segment that's open"
    with scenarios {
  with_tool(() => {
    input = "DK6030LCH-C\nDK6030VCH-F\nDK7230LWH-C\nCN6030LWH-C\nCN6030LWH-F\nDK6030LWN-E2\n"
    expect run_command("convert 2026 2027 --plan revision", input: input) == prints(0, """
      DK6030LCH-C -> DK-60X30-LWA-E1
        replaced finish=cherry with finish=walnut, as asked
        replaced legs=crank with legs=electric, as asked
      DK6030VCH-F -> DK-60X30-VCH-F
      DK7230LWH-C -> DK-72X30-LWH-E2M
        replaced legs=crank with legs=electric2 and handset=memory, as asked
      CN6030LWH-C -> CN-60X30-LWH-E2M
        replaced legs=crank with legs=electric2, as asked
        added handset=memory (Four stored heights), as asked
      CN6030LWH-F -> CN-60X30-LWH-F
      DK6030LWN-E2 -> DK-60X30-LWA-E2B
        added handset=basic (Up and down buttons), the new scheme's default
      """)
  })
}

test "--replace outranks a plan, nothing is replaced twice, and no second choose is tried"
    with scenarios {
  with_tool(() => {
    lines = """
      drop grommet=center when width=48in
      replace width=42in with width=48in
      replace width=48in with width=60in when family=desk,corner depth=30in
      replace legs=crank with legs=electric
      drop finish=cherry
      choose finish=charcoal
      choose finish=oak
      """
    write_file("plan", lines)
    command = "convert 2026 2027 --plan plan --replace legs=crank:legs=fixed"
    input = "DK4230LWH-CG\nDK4830LWH-FG\nDK6030LCH-F\nDK6030VCH-F\n"
    expect run_command(command, input: input) == prints(1, """
      DK4230LWH-CG -> DK-48X30-LWH-F-G
        replaced legs=crank with legs=fixed, as asked
        replaced width=42in with width=48in, as asked
      DK4830LWH-FG -> DK-60X30-LWH-F
        dropped grommet=center, as asked
        replaced width=48in with width=60in, as asked
        added grommet=none (No cable hole), the new scheme's default
      DK6030LCH-F -> DK-60X30-LCH-F
        dropped finish=cherry, as asked
        added finish=charcoal (Charcoal), as asked
      DK6030VCH-F is refused
        finish=charcoal isn't offered with top=veneer: choose from oak, walnut, cherry
      """)
  })
}

test "a choose is never called the default, and doesn't make a choice discontinued" with scenarios {
  with_tool(() => {
    lines = """
      drop top=veneer
      choose top=laminate
      drop legs=crank
      choose legs=electric
      choose handset=basic
      """
    write_file("plan", lines)
    input = "DK6030LWH-E2\nDK6030VOK-F\nDK7230LWH-C\n"
    expect run_command("convert 2026 2027 --plan plan", input: input) == prints(1, """
      DK6030LWH-E2 -> DK-60X30-LWH-E2B
        added handset=basic (Up and down buttons), as asked
      DK6030VOK-F is refused
        finish=oak isn't offered with top=laminate: choose from white, walnut, charcoal
      DK7230LWH-C is refused
        width=72in with legs=electric can't be built: one motor can't lift a 72 inch top
      """)
  })
}

test "carry adds each row's new code, status and notes" with scenarios {
  with_tool(() => {
    input = """
      customer,part,qty
      "Acme, Inc.",DK6030VCH-F,4
      60" desk, dk6030lch-c ,007
      "Lobby",DK6030GF-F,1
      Freight,,1
      Annex,DK4230LWH-F,2
      """
    expect run_command("carry 2026 2027 --plan revision", input: "{input}\n") == prints(1, """
      customer,part,qty,new_part,status,notes
      "Acme, Inc.",DK6030VCH-F,4,DK-60X30-VCH-F,same,
      "60"" desk", dk6030lch-c ,007,DK-60X30-LWA-E1,changed,"replaced finish=cherry with finish=walnut, as asked; replaced legs=crank with legs=electric, as asked"
      Lobby,DK6030GF-F,1,DK-60X30-GFR-F,changed,"finish=frosted was ""Frosted"" and is now ""Acid etched\"\"\"
      Freight,,1,,blank,
      Annex,DK4230LWH-F,2,,refused,width=42in is discontinued
      """)
  })
}

test "carry finds the codes under another heading, and copies a byte order mark" with scenarios {
  with_tool(() => {
    input = """
      \u{feff}"Item No",part\r
      RD36GC-P,"Café\r
      \r
      floor ""2\"\"\"\r
      \r
        ,a\tb\r
      DK6030LWH-FG,
      """
    expect run_command("carry 2026 2027 --column 'Item No'", input: input) == prints(0, """
      \u{feff}Item No,part,new_part,status,notes
      RD36GC-P,"Café\r
      \r
      floor ""2\"\"\",RD-36-GCL-P,same,
        ,a\tb,,blank,
      DK6030LWH-FG,,DK-60X30-LWH-F-G,same,
      """)
  })
}

test "a mistake in any row of a sheet means no output" with scenarios {
  with_tool(() => {
    input = "part,note\nDK6030LWH-F,\"two\nlines\"\n\nDK6030LWN-F,Acme, Inc.\n"
    expect run_command("carry 2026 2027", input: input)
      == bad_input("line 5: expected 2 cells, as in the headings, but found 3")
    expect run_command("carry 2026 2027", input: "part,qty,part\nDK6030LWH-F,1,DK6030LWN-F\n")
      == bad_input("line 1: the heading `part` is repeated")
  })
}

test "a sheet whose rows end in a bare CR isn't taken for one with no rows" with scenarios {
  with_tool(() => {
    input = "part,qty\rDK6030LWN-E2,1\rDK4230LWN-E2,2\r"
    expect run_command("carry 2026 2027 --summary {each("", "--mixed")}", input: input)
      == bad_input("line 1: there's a CR with no LF after it, outside quotes")
  })
}

test "a code cell of only tabs or line breaks is blank" with scenarios {
  with_tool(() => {
    cell = as_cell(each("\t\t", "\n", "\r", " \r\n\t"))
    expect run_command("carry 2026 2027 {each("", "--mixed")}", input: "part\n{cell}\n")
      == prints(0, "part,new_part,status,notes\n{cell},,blank,")
  })
}

test "a blank cell isn't taken for the empty part number" with scenarios {
  with_tool(() => {
    write_file("extras", "segment tray\n\"\" none\nT tray")
    empty_code = as_cell(`""`)
    expect run_command("carry extras extras", input: "part\n\"\"\n \t\n{empty_code}")
      == prints(0, """
        part,new_part,status,notes
        ,,blank,
         \t,,blank,
        {empty_code},{empty_code},same,
        """)
  })
}

fn as_cell(text: Str) -> Text {
  if not [",", `"`, "\r", "\n"].any(special => text.contains(special)) { return text }
  `"` + text.replace(`"`, `""`) + `"`
}

// Returns the three cells that `carry` should add for each code, given what `convert` printed.
fn added_cells(printed: Str) -> List<Text> {
  printed.replace("\n  ", "\t").lines().map(answer => {
    lines = answer.split('\t').list()
    if lines[0].strip_suffix(" is current") is some(kept) { return "{as_cell(kept)},current," }
    code = lines[0].cut_text(" -> ").1
    status = if code is none { "refused" } else if lines.size == 1 { "same" } else { "changed" }
    "{as_cell(code else "")},{status},{as_cell(lines[1..].join("; "))}"
  })
}

test "carry gives every row what convert prints for its code" (seed: u32) with scenarios {
  before = model.sketch(seed)
  after = each(copy before, before.revised(seed))
  labels = before.labels()
  good = (before.desks() + after.desks()).map(desk => copy shown_code(desk.code))
  odd: List<Text> = ["A\u{1b}", "A\nB", "a,\"", "é"]
  codes = good + odd + good.reversed().map(code => " {code.lower_ascii()}\t") + good
  with_tool(() => {
    write_file("old", before.text())
    write_file("new", after.text())
    write_file("plan", "drop {labels[labels.size - 1]}\nchoose {labels[labels.size / 2]}")
    arguments = "old new --plan plan --replace {labels[0]}: {each("", "--mixed")}"
    converted = run_command("convert {arguments} {shlex.join(codes)}")
    var input = "order,part\n", expected = "order,part,new_part,status,notes\n"
    added = added_cells(converted.stdout)
    for number, code in codes {
      input.add("{number},{as_cell(code)}\n")
      expected.add("{number},{as_cell(code)},{added[number]}\n")
    }

    expect run_command("carry {arguments}", input: input)
      == CommandResult { exit_code: converted.exit_code, stdout: expected }
  })
}

test "a summary counts what convert prints for each row" (seed: u32) with scenarios {
  before = model.sketch(seed)
  after = before.revised(seed)
  good = (before.desks() + after.desks()).map(desk => copy shown_code(desk.code))
  codes = good + good.reversed().map(code => code.lower_ascii()) + good[good.size / 2..]
  with_tool(() => {
    write_file("old", before.text())
    write_file("new", after.text())
    converted = run_command("convert old new --mixed", input: codes.join("\n"))
    answers = converted.stdout.replace("\n  ", "\t").lines().map(answer => copy answer)
    var reasons = Map<Text, Int>()
    refusals = answers.filter(answer => answer.contains(" is refused"))
    for refusal in refusals {
      for reason in Set.of(refusal.split('\t').list()[1..]) { reasons.increment(reason) }
    }

    same = answers.count(answer => answer.contains(" -> ") and not answer.contains("\t"))
    changed = answers.count(answer => answer.contains(" -> ")) - same
    current = answers.count(answer => answer.ends_with(" is current"))
    var expected = "rows {codes.size}, same {same}, changed {changed}, refused {refusals.size}"
    expected.add(", blank 0, current {current}\n")
    for entry in reasons.entry_list().sorted_by(entry => -entry.value) {
      expected.add("{entry.value} {entry.key}\n")
    }

    input = "part\n" + codes.map(code => as_cell(code)).join("\n")
    expect run_command("carry old new --mixed --summary", input: input)
      == CommandResult { exit_code: converted.exit_code, stdout: expected }
  })
}

test "a summary gives the commonest reason first, and ties as they first appear" with scenarios {
  with_tool(() => {
    input = """
      part,qty
      DK6030LWH-C,9
      DK4230LCH-F,1
      DK4230LCH-F,1
      DK6030LWH-F,1
      ,1
      DK6030LWN-E2,1
      DK4224LWH-F,1
      DK7230VOK-C,1
      """
    expect run_command("carry 2026 2027 --summary", input: "{input}\n") == prints(1, """
      rows 8, same 1, changed 1, refused 5, blank 1
      3 width=42in is discontinued
      2 legs=crank is discontinued
      2 finish=cherry is discontinued with top=laminate: choose from white, walnut, charcoal
      """)
    expect run_command("carry 2026 2027 --summary", input: "\u{feff}part")
      == prints(0, "rows 0, same 0, changed 0, refused 0, blank 0")
  })
}

test "a summary counts a row once for a reason that it has twice" with scenarios {
  with_tool(() => {
    tops = "segment top\nG glass\nM marble\n"
    write_file("old", tops)
    write_file("new", "{tops}forbid top=glass: heavy; frail\nforbid top=glass,marble: heavy; frail")
    expect run_command("carry old new --summary", input: "part\nG\ng\n") == prints(1, """
      rows 2, same 0, changed 0, refused 2, blank 0
      2 top=glass can't be built: heavy; frail
      """)
  })
}

test "convert --mixed passes a new code through, however it's typed" with scenarios {
  with_tool(() => {
    codes = "DK-60X30-LWA-E2B ' dk-72x24-vok-f-g ' DK6030LWN-E2"
    expect run_command("convert 2026 2027 --mixed {codes}") == prints(0, """
      DK-60X30-LWA-E2B is current
      DK-72X24-VOK-F-G is current
      DK6030LWN-E2 -> DK-60X30-LWA-E2B
        added handset=basic (Up and down buttons), the new scheme's default
      """)
  })
}

test "a plan and --replace don't touch a current code" with scenarios {
  with_tool(() => {
    write_file("plan", "replace depth=30in with depth=24in\nchoose handset=memory\n")
    command = "convert 2026 2027 --mixed --plan plan --replace finish=cherry:finish=walnut"
    expect run_command(command, input: "DK-60X30-VCH-E2B\nDK6030VCH-E2\n") == prints(0, """
      DK-60X30-VCH-E2B is current
      DK6030VCH-E2 -> DK-60X24-VWA-E2M
        replaced finish=cherry with finish=walnut, as asked
        replaced depth=30in with depth=24in, as asked
        added handset=memory (Four stored heights), as asked
      """)
  })
}

test "only a code that's good in neither scheme gets the reasons of both" with scenarios {
  with_tool(() => {
    input = "DK4230LWH-F\nCN-60X30-LWH-E1\nDK-60X30-LWN-F\n"
    expect run_command("convert 2026 2027 --mixed", input: input) == prints(1, """
      DK4230LWH-F is refused
        width=42in is discontinued
      CN-60X30-LWH-E1 is refused
        in the old scheme, after CN, expected width (42, 48, 60, 72), but found -60X30-LWH-E1
        in the new scheme, family=corner with legs=electric can't be built: a corner frame needs two motors
      DK-60X30-LWN-F is refused
        in the old scheme, after DK, expected width (42, 48, 60, 72), but found -60X30-LWN-F
        in the new scheme, after DK-60X30-L, expected finish (WH, WA, CH), but found WN-F
      """)
  })
}

// Writes two schemes that have the same codes. Only "" and WH mean just what they did.
fn write_overlapping_schemes() {
  write_file(
    "old",
    """
      segment finish
        "" bare
        WH white
        CH cherry
        A  ash
        B  beech
        F  frosted Frosted
      """,
  )
  write_file(
    "new",
    """
      segment finish
        "" bare
        WH white
        CH charcoal
        A  beech
        B  ash
        F  frosted Acid etched
      """,
  )
}

test "a code that's the same desk in both schemes is current, whatever the plan" with scenarios {
  with_tool(() => {
    write_overlapping_schemes()
    expect run_command(`convert old new --mixed --replace finish=white:finish=ash WH '""'`)
      == prints(0, "WH is current\n\"\" is current")
  })
}

test "a code whose meaning changed is never silently taken as old or as new" with scenarios {
  with_tool(() => {
    write_overlapping_schemes()
    expect run_command("convert old new --mixed CH A F") == prints(1, """
      CH is refused
        finish=cherry is discontinued
        CH could be old or new: only the old desk has finish=cherry, and only the new desk has finish=charcoal
      A is refused
        A could be old or new: only the old desk has finish=ash, and only the new desk has finish=beech
      F -> F
        finish=frosted was "Frosted" and is now "Acid etched"
      """)
    command = "convert old new --mixed CH --replace finish=cherry"
    expect run_command("{command}:finish=charcoal")
      == prints(0, "CH -> CH\n  replaced finish=cherry with finish=charcoal, as asked")
    expect run_command("{command}:finish=white") == prints(1, """
      CH is refused
        CH could be old or new: only the old desk has finish=cherry, and only the new desk has finish=charcoal
      """)
  })
}

const one_way = "segment top\nL laminate\nsegment finish\nWN walnut\n"

test "a code that the new scheme never issues is an old one" with scenarios {
  with_tool(() => {
    write_file("one", one_way)
    write_file("other", each(copy two_ways, "{one_way}forbid top=laminate"))
    plain = run_command("convert one other LWN")
    expect plain.exit_code == 1 and run_command("convert one other --mixed LWN") == plain
  })
}

test "a code that the old scheme forbids is current only if it's the same desk" with scenarios {
  with_tool(() => {
    start = "segment top\nL laminate\nsegment finish\nWH white\n"
    write_file("old", "{start}CH cherry\nOK oak\nforbid finish=cherry,oak: print withdrawn\n")
    write_file("new", "{start}CH charcoal\nOK oak\nTK teak\n")
    expect run_command("convert old new --mixed LCH LOK LTK LWH") == prints(1, """
      LCH is refused
        in the old scheme, finish=cherry can't be built: print withdrawn
        LCH could be old or new: only the old desk has finish=cherry, and only the new desk has finish=charcoal
      LOK is current
      LTK is current
      LWH is current
      """)
    write_file("one", one_way)
    write_file("banned", "{one_way}forbid top=laminate")
    expect run_command("convert banned one --mixed LWN") == prints(0, "LWN is current")
  })
}

test "a code that the old scheme reads two ways is never current" with scenarios {
  with_tool(() => {
    finishes = "segment finish\nWN walnut\nN natural\n"
    write_file("old", each(copy two_ways, "segment top\nL laminate\nLW linoleum\n{finishes}"))
    write_file("new", "segment top\nL laminate\nM linoleum\n{finishes}")
    input = "part,qty\nLWN,2\nMN,1\nLN,1\nLWWN,3\n"
    expect run_command("carry old new --mixed", input: input) == prints(1, """
      part,qty,new_part,status,notes
      LWN,2,,refused,"in the old scheme, LWN can be read two ways: L|WN (top=laminate finish=walnut) or LW|N (top=linoleum finish=natural); LWN could be old or new: only the old desk has top=linoleum and finish=natural, and only the new desk has top=laminate and finish=walnut"
      MN,1,MN,current,
      LN,1,LN,current,
      LWWN,3,MWN,same,
      """)
  })
}

test "the first reading that differs is the one that's compared with the new desk" with scenarios {
  with_tool(() => {
    write_file("old", two_ways)
    for (top, finish, difference) in [
      (
        "LW linoleum",
        "N natural",
        "top=laminate and finish=walnut, and only the new desk has top=linoleum and finish=natural",
      ),
      ("L laminate", "WN wenge", "finish=walnut, and only the new desk has finish=wenge"),
    ] {
      write_file("new", "segment top\n{top}\nsegment finish\n{finish}\n")
      plain = run_command("convert old new LWN").stdout
      expect run_command("convert old new --mixed LWN")
        == prints(1, "{plain}  LWN could be old or new: only the old desk has {difference}")
    }
  })
}

test "carry --mixed marks a new code current, which isn't a refusal" with scenarios {
  with_tool(() => {
    input = """
      customer,part,qty
      "Acme, Inc.",DK6030VCH-F,4
      Studio, rd-36-gfr-p ,1
      Lobby,RD36GF-P,2
      Freight,,1
      """
    expect run_command("carry 2026 2027 --mixed", input: "{input}\n") == prints(0, """
      customer,part,qty,new_part,status,notes
      "Acme, Inc.",DK6030VCH-F,4,DK-60X30-VCH-F,same,
      Studio, rd-36-gfr-p ,1,RD-36-GFR-P,current,
      Lobby,RD36GF-P,2,RD-36-GFR-P,changed,"finish=frosted was ""Frosted"" and is now ""Acid etched\"\"\"
      Freight,,1,,blank,
      """)
  })
}

test "carry --mixed keeps a CR inside quotes, and takes a tab as blank" with scenarios {
  with_tool(() => {
    input = "part,note\nDK-60X30-LWA-F,\"one\rtwo\"\n\t,freight\n"
    expect run_command("carry 2026 2027 --mixed", input: input) == prints(0, """
      part,note,new_part,status,notes
      DK-60X30-LWA-F,"one\rtwo",DK-60X30-LWA-F,current,
      \t,freight,,blank,
      """)
  })
}

test "a summary counts current rows just if it's --mixed, even if there are none" with scenarios {
  with_tool(() => {
    command = "carry 2026 2027 --summary"
    first_rows = "part,qty\nDK6030LWH-F,1\nDK-60X30-LWA-F,2\n"
    input = "{first_rows}DK4230LWH-F,3\n,4\nDK-60X30-LWA-F,5\n"
    expect run_command("{command} --mixed", input: input) == prints(1, """
      rows 5, same 1, changed 0, refused 1, blank 1, current 2
      1 width=42in is discontinued
      """)
    expect run_command("{command} --mixed", input: "part")
      == prints(0, "rows 0, same 0, changed 0, refused 0, blank 0, current 0")
    expect run_command(command, input: first_rows) == prints(1, """
      rows 2, same 1, changed 0, refused 1, blank 0
      1 in the old scheme, after DK, expected width (42, 48, 60, 72), but found -60X30-LWA-F
      """)
  })
}
