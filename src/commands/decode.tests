// Tests `partno decode`.
import server/scenarios { run_command, write_file }
import ../main { lwn_readings, prints, two_ways, with_tool }

test "decode explains the spec's example, however it's typed" with scenarios {
  with_tool(() => {
    expected = prints(0, """
      DK6030LWN-E2
        DK   family=desk     Straight desk
        60   width=60in      60 inches wide
        30   depth=30in      30 inches deep
        L    top=laminate    Laminate
        WN   finish=walnut   Walnut print
        -E2  legs=electric2  Electric, two motors
        ""   grommet=none    No cable hole
      """)
    expect run_command("decode 2026 DK6030LWN-E2") == expected
    expect run_command("decode 2026", input: "\r\n dk6030lwn-e2 \r\n") == expected
  })
}

test "decode explains each line of input, and skips the blank ones" with scenarios {
  with_tool(() => {
    expect run_command("decode 2026", input: " dk4824vok-cg \r\n\nRD36GF-P\n") == prints(0, """
      DK4824VOK-CG
        DK  family=desk     Straight desk
        48  width=48in      48 inches wide
        24  depth=24in      24 inches deep
        V   top=veneer      Wood veneer
        OK  finish=oak      White oak
        -C  legs=crank      Hand crank
        G   grommet=center  Cable hole in the center
      RD36GF-P
        RD  family=round    Round meeting table
        36  width=36in      36 inches across
        G   top=glass       Tempered glass
        F   finish=frosted  Frosted
        -P  legs=pedestal   Pedestal base
      """)
  })
}

test "decode says why each bad code is refused, and goes on" with scenarios {
  with_tool(() => {
    input = "X\u{1b}\nDK6030LOK-F\nDK60\nDK6030GC-FG\nCN4230GC-C\nRD36GF-P\n"
    expect run_command("decode 2026", input: input) == prints(1, """
      X\u{fffd} is refused
        at the start, expected family (DK, CN, RD), but found X\u{fffd}
      DK6030LOK-F is refused
        after DK6030L, expected finish (WH, WN, CH), but found OK-F
      DK60 is refused
        after DK60, expected depth (24, 30), but the code ends
      DK6030GC-FG is refused
        after DK6030GC-F, expected the end, but found G
      CN4230GC-C is refused
        top=glass with legs=crank can't be built: a lifting frame can't be screwed to glass
        family=corner with width=42in with depth=30in can't be built: the return leaves no knee room
      RD36GF-P
        RD  family=round    Round meeting table
        36  width=36in      36 inches across
        G   top=glass       Tempered glass
        F   finish=frosted  Frosted
        -P  legs=pedestal   Pedestal base
      """)
  })
}

test "decode goes on past a bad code on the command line too" with scenarios {
  with_tool(() => {
    expect run_command("decode 2026 RD48 DK6030VWH-F DK6030LWH-FX DK7230GC-E") == prints(1, """
      RD48 is refused
        after RD48, expected top (L, V, G), but the code ends
      DK6030VWH-F is refused
        after DK6030V, expected finish (OK, WN, CH), but found WH-F
      DK6030LWH-FX is refused
        after DK6030LWH-F, expected grommet (G) or the end, but found X
      DK7230GC-E is refused
        top=glass with legs=electric can't be built: a lifting frame can't be screwed to glass
        width=72in with legs=electric can't be built: one motor can't lift a 72 inch top
      """)
  })
}

test "decode doesn't say that a code has to end where an optional segment may follow"
    with scenarios {
  with_tool(() => {
    expect run_command("decode 2027 DK-60X30-LWA-FG") == prints(1, """
      DK-60X30-LWA-FG is refused
        after DK-60X30-LWA-F, expected grommet (-G) or the end, but found G
      """)
    write_file("optional", "segment edge\n\"\" flat\nB beveled\nsegment top\nL laminate\nG glass")
    expect run_command("decode optional XL") == prints(1, """
      XL is refused
        at the start, expected edge (B) or top (L, G), but found XL
      """)
  })
}

test "decode gives both readings of an ambiguous code, even if one is banned" with scenarios {
  with_tool(() => {
    write_file("two", two_ways)
    expect run_command("decode two LWN") == prints(1, """
      LWN is refused
        {lwn_readings}
      """)
    expect run_command("decode two LWWN")
      == prints(0, "LWWN\n  LW  top=linoleum\n  WN  finish=walnut")
  })
}
