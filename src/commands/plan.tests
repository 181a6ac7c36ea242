// Tests `--replace` and `--plan`, through `partno convert`.
import server/scenarios { run_command, write_file }
import ../main { bad_input, prints, with_tool }

test "a replacement is reported on each code that it's used for" with scenarios {
  with_tool(() => {
    options =
      "--replace finish=cherry:finish=walnut --replace legs=crank:legs=electric2,handset=memory"
    expect run_command("convert 2026 2027 {options} DK6030LCH-C DK6030LWH-F DK4230LCH-F DK6030GC-F")
      == prints(1, """
        DK6030LCH-C -> DK-60X30-LWA-E2M
          replaced finish=cherry with finish=walnut, as asked
          replaced legs=crank with legs=electric2 and handset=memory, as asked
        DK6030LWH-F -> DK-60X30-LWH-F
        DK4230LCH-F is refused
          width=42in is discontinued
        DK6030GC-F -> DK-60X30-GCL-F
        """)
  })
}

test "a default that fills in for a dropped choice is reported too" with scenarios {
  with_tool(() => {
    expect run_command("convert 2026 2027 --replace width=42in: DK4230LWH-F") == prints(0, """
      DK4230LWH-F -> DK-60X30-LWH-F
        dropped width=42in, as asked
        added width=60in (60 inches wide), the new scheme's default
      """)
  })
}

test "a choice that's dropped or replaced, and comes back as the default, says so" with scenarios {
  with_tool(() => {
    expect run_command("convert 2026 2027 DK6030LWH-F --replace finish=white:") == prints(0, """
      DK6030LWH-F -> DK-60X30-LWH-F
        dropped finish=white, as asked
        added finish=white (White), the new scheme's default
      """)
    options = "--replace finish=white:grommet=center --replace grommet=none:"
    expect run_command("convert 2026 2027 DK6030LWH-F {options}") == prints(0, """
      DK6030LWH-F -> DK-60X30-LWH-F-G
        replaced finish=white with grommet=center, as asked
        dropped grommet=none, as asked
        added finish=white (White), the new scheme's default
      """)
  })
}

test "a replacement can't override a choice that's kept, or break a ban" with scenarios {
  with_tool(() => {
    expect run_command("convert 2026 2027 --replace legs=crank:width=48in DK6030LWH-C")
      == prints(1, "DK6030LWH-C is refused\n  width=60in and width=48in can't both be chosen")
    expect run_command("convert 2026 2027 --replace legs=crank:legs=electric DK7230LWH-C")
      == prints(1, """
        DK7230LWH-C is refused
          width=72in with legs=electric can't be built: one motor can't lift a 72 inch top
        """)
  })
}

test "a choice that only a replacement rules out isn't called discontinued" with scenarios {
  with_tool(() => {
    expect run_command("convert 2026 2027 DK6030VOK-F --replace top=veneer:") == prints(1, """
      DK6030VOK-F is refused
        finish=oak isn't offered with top=laminate (the default): choose from white, walnut, charcoal
      """)
    expect run_command("convert 2026 2027 DK6030LWH-F --replace top=laminate:top=glass")
      == prints(1, """
        DK6030LWH-F is refused
          finish=white isn't offered with top=glass: choose from clear, frosted
          grommet=none isn't offered with top=glass: there's no grommet to choose
        """)
    expect run_command("convert 2026 2027 DK4230LCH-F --replace width=42in:width=48in")
      == prints(1, """
        DK4230LCH-F is refused
          finish=cherry is discontinued with top=laminate: choose from white, walnut, charcoal
        """)
  })
}

test "a discontinued choice is still called that once another has been replaced" with scenarios {
  with_tool(() => {
    write_file(
      "old",
      "segment family\nC corner\nsegment top\nL laminate\nsegment finish\nCH cherry",
    )
    write_file(
      "new",
      """
        segment family
          D desk
        segment top when family=desk
          L laminate
          V veneer
        segment finish when top=laminate
          WH white
        segment finish when top=veneer
          CH cherry
        """,
    )
    expect run_command("convert old new CLCH --replace family=corner:family=desk") == prints(1, """
      CLCH is refused
        finish=cherry is discontinued with top=laminate: choose from white
      """)
  })
}

test "a mistyped replacement stops the command" with scenarios {
  with_tool(() => {
    for (option, message) in [
      ("legs=crank:fixed", "expected SEGMENT=CHOICE:SEGMENT=CHOICE, but found `legs=crank:fixed`"),
      ("legs=crnk:legs=fixed", "legs=crnk isn't in the old scheme"),
      ("legs=fixed:legs=crank", "legs=crank isn't in the new scheme"),
      ("legs=crank: --replace legs=crank:legs=fixed", "legs=crank is replaced twice"),
    ] {
      expect run_command("convert 2026 2027 DK6030LWH-F --replace {option}") == bad_input(message)
    }
  })
}

test "a plan replaces a choice only on the old desks that meet its conditions" with scenarios {
  with_tool(() => {
    write_file(
      "plan",
      """
        replace top=veneer with top=laminate when width=48in
        replace finish=cherry with finish=walnut when top=laminate
        """,
    )
    expect run_command("convert 2026 2027 --plan plan DK6030LCH-F DK6030VCH-F DK4830VCH-F")
      == prints(1, """
        DK6030LCH-F -> DK-60X30-LWA-F
          replaced finish=cherry with finish=walnut, as asked
        DK6030VCH-F -> DK-60X30-VCH-F
        DK4830VCH-F is refused
          finish=cherry isn't offered with top=laminate: choose from white, walnut, charcoal
        """)
  })
}

test "a plan that can't be read stops the command" with scenarios {
  with_tool(() => {
    write_file(
      "plan",
      """
        # A condition is about the old desk.
        drop legs=crank
        drop grommet=center when handset=memory
        """,
    )
    command = "convert 2026 2027 DK6030LWH-F"
    expect run_command("{command} --plan plan")
      == bad_input("plan:3: `handset` isn't a segment of the old scheme")
    expect run_command("{command} --plan missing") == bad_input("missing: no such file or folder")
    write_file("empty", "")
    twice = run_command("{command} --plan empty --plan empty")
    expect twice.exit_code == 2 and twice.stdout == "" and twice.stderr.contains("--plan")
  })
}

test "the first line that applies is used, and choose fills only a segment that's open"
    with scenarios {
  with_tool(() => {
    input = "DK6030LCH-C\nDK6030VCH-F\nDK7230LWH-C\nCN6030LWH-C\nCN6030LWH-F\nDK6030LWN-E2\n"
    expect run_command("convert 2026 2027 --plan revision", input: input) == prints(0, """
      DK6030LCH-C -> DK-60X30-LWA-E1
        replaced finish=cherry with finish=walnut, as asked
        replaced legs=crank with legs=electric, as asked
      DK6030VCH-F -> DK-60X30-VCH-F
      DK7230LWH-C -> DK-72X30-LWH-E2M
        replaced legs=crank with legs=electric2 and handset=memory, as asked
      CN6030LWH-C -> CN-60X30-LWH-E2M
        replaced legs=crank with legs=electric2, as asked
        added handset=memory (Four stored heights), as asked
      CN6030LWH-F -> CN-60X30-LWH-F
      DK6030LWN-E2 -> DK-60X30-LWA-E2B
        added handset=basic (Up and down buttons), the new scheme's default
      """)
  })
}

test "--replace outranks a plan, nothing is replaced twice, and no second choose is tried"
    with scenarios {
  with_tool(() => {
    lines = """
      drop grommet=center when width=48in
      replace width=42in with width=48in
      replace width=48in with width=60in when family=desk,corner depth=30in
      replace legs=crank with legs=electric
      drop finish=cherry
      choose finish=charcoal
      choose finish=oak
      """
    write_file("plan", lines)
    command = "convert 2026 2027 --plan plan --replace legs=crank:legs=fixed"
    input = "DK4230LWH-CG\nDK4830LWH-FG\nDK6030LCH-F\nDK6030VCH-F\n"
    expect run_command(command, input: input) == prints(1, """
      DK4230LWH-CG -> DK-48X30-LWH-F-G
        replaced legs=crank with legs=fixed, as asked
        replaced width=42in with width=48in, as asked
      DK4830LWH-FG -> DK-60X30-LWH-F
        dropped grommet=center, as asked
        replaced width=48in with width=60in, as asked
        added grommet=none (No cable hole), the new scheme's default
      DK6030LCH-F -> DK-60X30-LCH-F
        dropped finish=cherry, as asked
        added finish=charcoal (Charcoal), as asked
      DK6030VCH-F is refused
        finish=charcoal isn't offered with top=veneer: choose from oak, walnut, cherry
      """)
  })
}

test "a choose is never called the default, and doesn't make a choice discontinued" with scenarios {
  with_tool(() => {
    lines = """
      drop top=veneer
      choose top=laminate
      drop legs=crank
      choose legs=electric
      choose handset=basic
      """
    write_file("plan", lines)
    input = "DK6030LWH-E2\nDK6030VOK-F\nDK7230LWH-C\n"
    expect run_command("convert 2026 2027 --plan plan", input: input) == prints(1, """
      DK6030LWH-E2 -> DK-60X30-LWH-E2B
        added handset=basic (Up and down buttons), as asked
      DK6030VOK-F is refused
        finish=oak isn't offered with top=laminate: choose from white, walnut, charcoal
      DK7230LWH-C is refused
        width=72in with legs=electric can't be built: one motor can't lift a 72 inch top
      """)
  })
}
