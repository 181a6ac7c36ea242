// Tests `partno check`.
import server/scenarios { CommandResult, run_command, write_file }
import ../main { lwn_readings, prints, two_ways, with_tool }

test "check passes the example schemes" with scenarios {
  with_tool(() => {
    expect run_command(each("check 2026", "check 2027"))
      == CommandResult { stdout: "ok: no code can be read two ways\n" }
  })
}

test "check shows a code that reads two ways, even if one way is banned" with scenarios {
  with_tool(() => {
    write_file("two", two_ways)
    expect run_command("check two") == prints(1, lwn_readings)
  })
}

test "check shows a code for each segment where two readings begin to differ" with scenarios {
  with_tool(() => {
    scheme = """
      segment top
        L laminate
        LW linoleum
      segment finish
        OK oak
        WN walnut
        N natural
      segment legs
        -F fixed
        -F folding
      """
    write_file("two", scheme)
    expect run_command("check two") == prints(1, """
      LWN-F can be read two ways: L|WN|-F (top=laminate finish=walnut) or LW|N|-F (top=linoleum finish=natural)
      LOK-F can be read two ways: L|OK|-F (legs=fixed) or L|OK|-F (legs=folding)
      """)
  })
}

test "check shows the first desk with a fault that only some kinds of part have" with scenarios {
  with_tool(() => {
    var parts = "", finishes = ""
    for part in 0..4 {
      parts.add("segment part{part}\nA kind0\nB kind1\nC kind2\nD kind3\n")
      for kind in 0..4 {
        finishes.add("segment finish{part} when part{part}=kind{kind}\n/WH white\n/BK black\n")
      }
    }

    legs = "segment legs when part0=kind0\n-E electric\n-E2 electric2\nsegment legs\n-F fixed\n"
    drawers = "segment drawers when part3=kind3\n2 two\n\"\" none\n"
    write_file("catalog", parts + legs + drawers + finishes)
    expect run_command("check catalog") == prints(
      1,
      "AAAD-E2/WH/WH/WH/WH can be read two ways: A|A|A|D|-E|2|/WH|/WH|/WH|/WH (legs=electric drawers=two) or A|A|A|D|-E2|/WH|/WH|/WH|/WH (legs=electric2 drawers=none)",
    )
  })
}
