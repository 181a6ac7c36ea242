// Tests `partno convert`. Its options are tested in plan.tests and mixed.tests.
import server/scenarios { run_command, write_file }
import ../main { lwn_readings, prints, refused, two_ways, with_tool }

const families = "segment family\nDK desk\nCN corner\nRD round\n"
const frames = "segment frame\nL light\nH heavy\ndefault light\n"

// A tray needs a beam, which comes only with the heavy frame.
const beam_and_tray = """
  segment beam when frame=heavy
    B steel
    default steel
  segment tray when beam=steel
    K keyboard
  """

test "convert keeps each choice under its new code, and says what else differs" with scenarios {
  with_tool(() => {
    expect run_command("convert 2026 2027 DK4824VCH-FG DK6030LWN-E2 RD36GF-P") == prints(0, """
      DK4824VCH-FG -> DK-48X24-VCH-F-G
      DK6030LWN-E2 -> DK-60X30-LWA-E2B
        added handset=basic (Up and down buttons), the new scheme's default
      RD36GF-P -> RD-36-GFR-P
        finish=frosted was "Frosted" and is now "Acid etched"
      """)
  })
}

test "convert lists every discontinued choice, and doesn't take CH for charcoal" with scenarios {
  with_tool(() => {
    input = "DK4230LCH-C\nCN6030LWH-E\nDK6030GC-E\nDK6030LWH-F\n"
    expect run_command("convert 2026 2027", input: input) == prints(1, """
      DK4230LCH-C is refused
        width=42in is discontinued
        legs=crank is discontinued
        finish=cherry is discontinued with top=laminate: choose from white, walnut, charcoal
      CN6030LWH-E is refused
        family=corner with legs=electric can't be built: a corner frame needs two motors
      DK6030GC-E is refused
        in the old scheme, top=glass with legs=electric can't be built: a lifting frame can't be screwed to glass
      DK6030LWH-F -> DK-60X30-LWH-F
      """)
  })
}

test "convert says which scheme can't read a code, or reads it two ways" with scenarios {
  with_tool(() => {
    write_file("one", "segment top\nL laminate\nsegment finish\n-W walnut")
    write_file("two", two_ways)
    expect run_command("convert one two L-W") == prints(1, "L-W is refused\n  {lwn_readings}")
    expect run_command("convert two one LWN X") == prints(1, """
      LWN is refused
        in the old scheme, {lwn_readings}
      X is refused
        in the old scheme, at the start, expected top (L, LW), but found X
      """)
  })
}

test "convert doesn't drop a choice whose whole segment is gone" with scenarios {
  with_tool(() => {
    expect run_command("convert 2027 2026 DK-60X30-LWA-E2M")
      == prints(1, "DK-60X30-LWA-E2M is refused\n  handset=memory is discontinued")
  })
}

test "a choice that a new segment's default rules out isn't called discontinued" with scenarios {
  with_tool(() => {
    write_file("old", "segment finish\nWH white\nWN walnut")
    write_file(
      "new",
      """
        segment grade
          S standard
          P premium
          default standard
        segment finish when grade=standard
          WH white
        segment finish
          WN walnut
        """,
    )
    expect run_command("convert old new WN") == prints(1, """
      WN is refused
        finish=walnut isn't offered with grade=standard (the default): choose from white
      """)
    expect run_command("convert old new WN --replace finish=walnut:finish=walnut,grade=premium")
      == prints(0, """
        WN -> PWN
          replaced finish=walnut with finish=walnut and grade=premium, as asked
        """)
  })
}

test "a choice is refused with the choices that leave out a segment that it needs" with scenarios {
  with_tool(() => {
    write_file("old", "{families}segment tray\nK keyboard\n")
    write_file("new", "{families}{frames}{beam_and_tray}")
    write_file(
      "plan",
      "choose frame=light when family=corner\nchoose frame=heavy when family=round\n",
    )
    expect run_command("convert old new --plan plan DKK CNK RDK") == prints(1, """
      DKK is refused
        tray=keyboard isn't offered with frame=light (the default): there's no tray to choose
      CNK is refused
        tray=keyboard isn't offered with frame=light: there's no tray to choose
      RDK -> RDHBK
        added frame=heavy, as asked
        added beam=steel, the new scheme's default
      """)
    expect run_command("build new family=desk frame=light tray=keyboard")
      == refused(["tray=keyboard isn't offered with frame=light: there's no tray to choose"])
  })
}

test "a choice is discontinued with those choices if the old desk had them" with scenarios {
  with_tool(() => {
    write_file("old", "{families}{frames}segment tray\nK keyboard\n")
    write_file("new", "{families}{frames}{beam_and_tray}")
    expect run_command("carry old new --summary", input: "part\nDKLK\nDKHK\nCNLK\n")
      == prints(1, """
        rows 3, same 0, changed 1, refused 2, blank 0
        2 tray=keyboard is discontinued with frame=light: there's no tray to choose
        """)
  })
}

test "each blamed choice is named once, in order, however far back it is" with scenarios {
  with_tool(() => {
    later = """
      segment beam when family=desk frame=heavy
        B steel
        default steel
      segment tray when beam=steel
        K keyboard
        default keyboard
      segment lamp when frame=heavy tray=keyboard
        -L led
      """
    write_file("old", "{families}segment lamp\n-L led\n")
    write_file("new", "{families}{frames}{later}")
    expect run_command("convert old new DK-L RD-L") == prints(1, """
      DK-L is refused
        lamp=led isn't offered with frame=light (the default): there's no lamp to choose
      RD-L is refused
        lamp=led isn't offered with family=round and frame=light (the default): there's no lamp to choose
      """)
  })
}
