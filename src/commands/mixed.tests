// Tests `--mixed`, in `partno convert` and then in `partno carry`.
import server/scenarios { run_command, write_file }
import ../main { lwn_readings, prints, two_ways, with_tool }

const one_way = "segment top\nL laminate\nsegment finish\nWN walnut\n"

// Writes two schemes that have the same codes. Only "" and WH mean just what they did.
fn write_overlapping_schemes() {
  write_file(
    "old",
    """
      segment finish
        "" bare
        WH white
        CH cherry
        A  ash
        B  beech
        F  frosted Frosted
      """,
  )
  write_file(
    "new",
    """
      segment finish
        "" bare
        WH white
        CH charcoal
        A  beech
        B  ash
        F  frosted Acid etched
      """,
  )
}

test "convert --mixed passes a new code through, however it's typed" with scenarios {
  with_tool(() => {
    codes = "DK-60X30-LWA-E2B ' dk-72x24-vok-f-g ' DK6030LWN-E2"
    expect run_command("convert 2026 2027 --mixed {codes}") == prints(0, """
      DK-60X30-LWA-E2B is current
      DK-72X24-VOK-F-G is current
      DK6030LWN-E2 -> DK-60X30-LWA-E2B
        added handset=basic (Up and down buttons), the new scheme's default
      """)
  })
}

test "a plan and --replace don't touch a current code" with scenarios {
  with_tool(() => {
    write_file("plan", "replace depth=30in with depth=24in\nchoose handset=memory\n")
    command = "convert 2026 2027 --mixed --plan plan --replace finish=cherry:finish=walnut"
    expect run_command(command, input: "DK-60X30-VCH-E2B\nDK6030VCH-E2\n") == prints(0, """
      DK-60X30-VCH-E2B is current
      DK6030VCH-E2 -> DK-60X24-VWA-E2M
        replaced finish=cherry with finish=walnut, as asked
        replaced depth=30in with depth=24in, as asked
        added handset=memory (Four stored heights), as asked
      """)
  })
}

test "only a code that's good in neither scheme gets the reasons of both" with scenarios {
  with_tool(() => {
    input = "DK4230LWH-F\nCN-60X30-LWH-E1\nDK-60X30-LWN-F\n"
    expect run_command("convert 2026 2027 --mixed", input: input) == prints(1, """
      DK4230LWH-F is refused
        width=42in is discontinued
      CN-60X30-LWH-E1 is refused
        in the old scheme, after CN, expected width (42, 48, 60, 72), but found -60X30-LWH-E1
        in the new scheme, family=corner with legs=electric can't be built: a corner frame needs two motors
      DK-60X30-LWN-F is refused
        in the old scheme, after DK, expected width (42, 48, 60, 72), but found -60X30-LWN-F
        in the new scheme, after DK-60X30-L, expected finish (WH, WA, CH), but found WN-F
      """)
  })
}

test "a code that's the same desk in both schemes is current, whatever the plan" with scenarios {
  with_tool(() => {
    write_overlapping_schemes()
    expect run_command(`convert old new --mixed --replace finish=white:finish=ash WH '""'`)
      == prints(0, "WH is current\n\"\" is current")
  })
}

test "a code whose meaning changed is never silently taken as old or as new" with scenarios {
  with_tool(() => {
    write_overlapping_schemes()
    expect run_command("convert old new --mixed WH CH A F") == prints(1, """
      WH is current
      CH is refused
        finish=cherry is discontinued
        CH could be old or new: only the old desk has finish=cherry, and only the new desk has finish=charcoal
      A is refused
        A could be old or new: only the old desk has finish=ash, and only the new desk has finish=beech
      F -> F
        finish=frosted was "Frosted" and is now "Acid etched"
      """)
    command = "convert old new --mixed CH --replace finish=cherry"
    expect run_command("{command}:finish=charcoal")
      == prints(0, "CH -> CH\n  replaced finish=cherry with finish=charcoal, as asked")
    expect run_command("{command}:finish=white") == prints(1, """
      CH is refused
        CH could be old or new: only the old desk has finish=cherry, and only the new desk has finish=charcoal
      """)
  })
}

test "a code that the new scheme never issues is an old one" with scenarios {
  with_tool(() => {
    write_file("one", one_way)
    write_file("other", each(copy two_ways, "{one_way}forbid top=laminate"))
    plain = run_command("convert one other LWN")
    expect plain.exit_code == 1 and run_command("convert one other --mixed LWN") == plain
  })
}

test "a code that the old scheme forbids is current only if it's the same desk" with scenarios {
  with_tool(() => {
    start = "segment top\nL laminate\nsegment finish\nWH white\n"
    write_file("old", "{start}CH cherry\nOK oak\nforbid finish=cherry,oak: print withdrawn\n")
    write_file("new", "{start}CH charcoal\nOK oak\nTK teak\n")
    expect run_command("convert old new --mixed LCH LOK LTK LWH") == prints(1, """
      LCH is refused
        in the old scheme, finish=cherry can't be built: print withdrawn
        LCH could be old or new: only the old desk has finish=cherry, and only the new desk has finish=charcoal
      LOK is current
      LTK is current
      LWH is current
      """)
    write_file("one", one_way)
    write_file("banned", "{one_way}forbid top=laminate")
    expect run_command("convert banned one --mixed LWN") == prints(0, "LWN is current")
  })
}

test "a code that the old scheme reads two ways is never current" with scenarios {
  with_tool(() => {
    finishes = "segment finish\nWN walnut\nN natural\n"
    write_file("old", each(copy two_ways, "segment top\nL laminate\nLW linoleum\n{finishes}"))
    write_file("new", "segment top\nL laminate\nM linoleum\n{finishes}")
    input = "part,qty\nLWN,2\nMN,1\nLN,1\nLWWN,3\n"
    expect run_command("carry old new --mixed", input: input) == prints(1, """
      part,qty,new_part,status,notes
      LWN,2,,refused,"in the old scheme, {lwn_readings}; LWN could be old or new: only the old desk has top=linoleum and finish=natural, and only the new desk has top=laminate and finish=walnut"
      MN,1,MN,current,
      LN,1,LN,current,
      LWWN,3,MWN,same,
      """)
  })
}

test "the first reading that differs is the one that's compared with the new desk" with scenarios {
  with_tool(() => {
    write_file("old", two_ways)
    for (top, finish, difference) in [
      (
        "LW linoleum",
        "N natural",
        "top=laminate and finish=walnut, and only the new desk has top=linoleum and finish=natural",
      ),
      ("L laminate", "WN wenge", "finish=walnut, and only the new desk has finish=wenge"),
    ] {
      write_file("new", "segment top\n{top}\nsegment finish\n{finish}\n")
      plain = run_command("convert old new LWN").stdout
      expect run_command("convert old new --mixed LWN")
        == prints(1, "{plain}  LWN could be old or new: only the old desk has {difference}")
    }
  })
}

test "carry --mixed marks a new code current, which isn't a refusal" with scenarios {
  with_tool(() => {
    input = """
      customer,part,qty
      "Acme, Inc.",DK6030VCH-F,4
      Studio, rd-36-gfr-p ,1
      Lobby,RD36GF-P,2
      Freight,,1
      """
    expect run_command("carry 2026 2027 --mixed", input: "{input}\n") == prints(0, """
      customer,part,qty,new_part,status,notes
      "Acme, Inc.",DK6030VCH-F,4,DK-60X30-VCH-F,same,
      Studio, rd-36-gfr-p ,1,RD-36-GFR-P,current,
      Lobby,RD36GF-P,2,RD-36-GFR-P,changed,"finish=frosted was ""Frosted"" and is now ""Acid etched\"\"\"
      Freight,,1,,blank,
      """)
  })
}

test "carry --mixed keeps a CR inside quotes, and takes a tab as blank" with scenarios {
  with_tool(() => {
    input = "part,note\nDK-60X30-LWA-F,\"one\rtwo\"\n\t,freight\n"
    expect run_command("carry 2026 2027 --mixed", input: input) == prints(0, """
      part,note,new_part,status,notes
      DK-60X30-LWA-F,"one\rtwo",DK-60X30-LWA-F,current,
      \t,freight,,blank,
      """)
  })
}

test "a summary counts current rows just if it's --mixed, even if there are none" with scenarios {
  with_tool(() => {
    command = "carry 2026 2027 --summary"
    first_rows = "part,qty\nDK6030LWH-F,1\nDK-60X30-LWA-F,2\n"
    input = "{first_rows}DK4230LWH-F,3\n,4\nDK-60X30-LWA-F,5\n"
    expect run_command("{command} --mixed", input: input) == prints(1, """
      rows 5, same 1, changed 0, refused 1, blank 1, current 2
      1 width=42in is discontinued
      """)
    expect run_command("{command} --mixed", input: "part")
      == prints(0, "rows 0, same 0, changed 0, refused 0, blank 0, current 0")
    expect run_command(command, input: first_rows) == prints(1, """
      rows 2, same 1, changed 0, refused 1, blank 0
      1 in the old scheme, after DK, expected width (42, 48, 60, 72), but found -60X30-LWA-F
      """)
  })
}
