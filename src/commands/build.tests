// Tests `partno build`.
import server/scenarios { run_command, write_file }
import ../main { bad_input, lwn_readings, prints, refused, two_ways, with_tool }

test "build makes the spec's example, and fills in defaults" with scenarios {
  with_tool(() => {
    expect run_command("build 2026 legs=electric2 finish=walnut") == prints(0, "DK6030LWN-E2")
    expect run_command("build 2026") == prints(0, "DK6030LWH-F")
    expect run_command("build 2026 family=round width=48in top=glass") == prints(0, "RD48GC-P")
  })
}

test "build takes its choices in any order, even with one repeated" with scenarios {
  with_tool(() => {
    expect run_command("build 2026 top=glass width=48in family=round top=glass")
      == prints(0, "RD48GC-P")
  })
}

test "build names the choices that clash, and doesn't swap a default to avoid one" with scenarios {
  with_tool(() => {
    expect run_command("build 2026 family=corner width=42in") == refused([
      "family=corner with width=42in with depth=30in (the default) can't be built: the return leaves no knee room",
    ])
    expect run_command("build 2026 finish=oak width=72in legs=electric") == refused([
      "finish=oak isn't offered with top=laminate (the default): choose from white, walnut, cherry",
      "width=72in with legs=electric can't be built: one motor can't lift a 72 inch top",
    ])
    expect run_command("build 2026 family=round depth=24in top=glass top=veneer colour=red")
      == refused([
        "colour=red isn't in this scheme",
        "width has no default: choose from 36in, 48in",
        "depth=24in isn't offered with family=round: there's no depth to choose",
        "top=glass and top=veneer can't both be chosen",
      ])
    expect run_command("build 2026 walnut")
      == bad_input("expected SEGMENT=CHOICE, but found `walnut`")
  })
}

test "build doesn't issue a code that reads two ways" with scenarios {
  with_tool(() => {
    write_file("two", two_ways)
    expect run_command("build two top=laminate finish=natural") == prints(0, "LN")
    expect run_command("build two top=laminate finish=walnut") == refused([lwn_readings])
  })
}
