// Tests `partno carry` and its `--summary`.
import shlex
import server/scenarios { CommandResult, run_command, write_file }
import ../main { as_cell, bad_input, prints, with_tool }
import ../model
import ../scheme { shown_code }

// What `convert` printed for one code, in the terms that `carry` uses.
data Printed { status: Text, code: Text = "", notes: List<Text> = [] }

// `convert` prints a line for each code, and then an indented line for each of its notes.
fn read_answers(output: Str) -> List<Printed> {
  var answers = List<Printed>()
  for line in output.lines() {
    if line.strip_prefix("  ") is some(note) {
      edit answer = answers.last() else panic("a note comes after its code")
      answer.notes.push(note)
      if answer.status == "same" { answer.status = "changed" }
    } else if line.strip_suffix(" is current") is some(code) {
      answers.push(Printed { status: "current", code })
    } else if line.cut_text(" -> ").1 is some(code) {
      answers.push(Printed { status: "same", code })
    } else {
      expect line.ends_with(" is refused")
      answers.push(Printed { status: "refused" })
    }
  }

  answers
}

// Returns the three cells that `carry` should add to a row with this answer.
fn Printed.cells(self) -> Text { "{as_cell(@code)},{@status},{as_cell(@notes.join("; "))}" }

test "carry adds each row's new code, status and notes" with scenarios {
  with_tool(() => {
    input = """
      customer,part,qty
      "Acme, Inc.",DK6030VCH-F,4
      60" desk, dk6030lch-c ,007
      "Lobby",DK6030GF-F,1
      Freight,,1
      Annex,DK4230LWH-F,2
      """
    expect run_command("carry 2026 2027 --plan revision", input: "{input}\n") == prints(1, """
      customer,part,qty,new_part,status,notes
      "Acme, Inc.",DK6030VCH-F,4,DK-60X30-VCH-F,same,
      "60"" desk", dk6030lch-c ,007,DK-60X30-LWA-E1,changed,"replaced finish=cherry with finish=walnut, as asked; replaced legs=crank with legs=electric, as asked"
      Lobby,DK6030GF-F,1,DK-60X30-GFR-F,changed,"finish=frosted was ""Frosted"" and is now ""Acid etched\"\"\"
      Freight,,1,,blank,
      Annex,DK4230LWH-F,2,,refused,width=42in is discontinued
      """)
  })
}

test "carry finds the codes under another heading, and copies a byte order mark" with scenarios {
  with_tool(() => {
    input = """
      \u{feff}"Item No",part\r
      RD36GC-P,"Café\r
      \r
      floor ""2\"\"\"\r
      \r
        ,a\tb\r
      DK6030LWH-FG,
      """
    expect run_command("carry 2026 2027 --column 'Item No'", input: input) == prints(0, """
      \u{feff}Item No,part,new_part,status,notes
      RD36GC-P,"Café\r
      \r
      floor ""2\"\"\",RD-36-GCL-P,same,
        ,a\tb,,blank,
      DK6030LWH-FG,,DK-60X30-LWH-F-G,same,
      """)
  })
}

test "a choice that's replaced twice stops carry" with scenarios {
  with_tool(() => {
    command = "carry 2026 2027 --replace legs=crank: --replace legs=crank:legs=fixed"
    expect run_command(command, input: "part\nDK6030LWH-F\n")
      == bad_input("legs=crank is replaced twice")
  })
}

test "a mistake in any row of a sheet means no output" with scenarios {
  with_tool(() => {
    input = "part,note\nDK6030LWH-F,\"two\nlines\"\n\nDK6030LWN-F,Acme, Inc.\n"
    expect run_command("carry 2026 2027", input: input)
      == bad_input("line 5: expected 2 cells, as in the headings, but found 3")
    expect run_command("carry 2026 2027", input: "part,qty,part\nDK6030LWH-F,1,DK6030LWN-F\n")
      == bad_input("line 1: the heading `part` is repeated")
  })
}

test "a sheet whose rows end in a bare CR isn't taken for one with no rows" with scenarios {
  with_tool(() => {
    input = "part,qty\rDK6030LWN-E2,1\rDK4230LWN-E2,2\r"
    expect run_command("carry 2026 2027 --summary {each("", "--mixed")}", input: input)
      == bad_input("line 1: there's a CR with no LF after it, outside quotes")
  })
}

test "a code cell of only tabs or line breaks is blank" with scenarios {
  with_tool(() => {
    cell = as_cell(each("\t\t", "\n", "\r", " \r\n\t"))
    expect run_command("carry 2026 2027 {each("", "--mixed")}", input: "part\n{cell}\n")
      == prints(0, "part,new_part,status,notes\n{cell},,blank,")
  })
}

test "a blank cell isn't taken for the empty part number" with scenarios {
  with_tool(() => {
    write_file("extras", "segment tray\n\"\" none\nT tray")
    empty_code = as_cell(`""`)
    expect run_command("carry extras extras", input: "part\n\"\"\n \t\n{empty_code}")
      == prints(0, """
        part,new_part,status,notes
        ,,blank,
         \t,,blank,
        {empty_code},{empty_code},same,
        """)
  })
}

test "carry gives every row what convert prints for its code" (seed: u32) with scenarios {
  before = model.sketch(seed)
  after = each(copy before, before.revised(seed))
  labels = before.labels()
  good = (before.desks() + after.desks()).map(desk => copy shown_code(desk.code))
  odd: List<Text> = ["A\u{1b}", "A\nB", "a,\"", "é"]
  codes = good + odd + good.reversed().map(code => " {code.lower_ascii()}\t") + good
  with_tool(() => {
    write_file("old", before.text())
    write_file("new", after.text())
    write_file("plan", "drop {labels[labels.size - 1]}\nchoose {labels[labels.size / 2]}")
    arguments = "old new --plan plan --replace {labels[0]}: {each("", "--mixed")}"
    converted = run_command("convert {arguments} {shlex.join(codes)}")
    var input = "order,part\n", expected = "order,part,new_part,status,notes\n"
    answers = read_answers(converted.stdout)
    for number, code in codes {
      input.add("{number},{as_cell(code)}\n")
      expected.add("{number},{as_cell(code)},{answers[number].cells()}\n")
    }

    expect run_command("carry {arguments}", input: input)
      == CommandResult { exit_code: converted.exit_code, stdout: expected }
  })
}

test "a summary counts what convert prints for each row" (seed: u32) with scenarios {
  before = model.sketch(seed)
  after = before.revised(seed)
  good = (before.desks() + after.desks()).map(desk => copy shown_code(desk.code))
  codes = good + good.reversed().map(code => code.lower_ascii()) + good[good.size / 2..]
  with_tool(() => {
    write_file("old", before.text())
    write_file("new", after.text())
    converted = run_command("convert old new --mixed", input: codes.join("\n"))
    var statuses = Map<Text, Int>(), reasons = Map<Text, Int>()
    for answer in read_answers(converted.stdout) {
      statuses.increment(answer.status)
      if answer.status != "refused" { continue }
      for reason in Set.of(answer.notes) { reasons.increment(reason) }
    }

    counts = ["same", "changed", "refused", "blank", "current"].map(
      status => "{status} {statuses.get(status) else 0}"
    )
    var expected = "rows {codes.size}, {counts.join(", ")}\n"
    for entry in reasons.entry_list().sorted_by(entry => -entry.value) {
      expected.add("{entry.value} {entry.key}\n")
    }

    input = "part\n" + codes.map(code => as_cell(code)).join("\n")
    expect run_command("carry old new --mixed --summary", input: input)
      == CommandResult { exit_code: converted.exit_code, stdout: expected }
  })
}

test "a summary gives the commonest reason first, and ties as they first appear" with scenarios {
  with_tool(() => {
    input = """
      part,qty
      DK6030LWH-C,9
      DK4230LCH-F,1
      DK4230LCH-F,1
      DK6030LWH-F,1
      ,1
      DK6030LWN-E2,1
      DK4224LWH-F,1
      DK7230VOK-C,1
      """
    expect run_command("carry 2026 2027 --summary", input: "{input}\n") == prints(1, """
      rows 8, same 1, changed 1, refused 5, blank 1
      3 width=42in is discontinued
      2 legs=crank is discontinued
      2 finish=cherry is discontinued with top=laminate: choose from white, walnut, charcoal
      """)
    expect run_command("carry 2026 2027 --summary", input: "\u{feff}part")
      == prints(0, "rows 0, same 0, changed 0, refused 0, blank 0")
  })
}

test "a summary adds up the rows of one code, however each was typed" with scenarios {
  with_tool(() => {
    input = """
      part,qty
      DK6030LWH-C,1
      DK6030LCH-F,1
       dk6030lch-f ,2
      DK4230LWH-F,1
      DK6030LCH-F\t,3
       ,1
      dk6030lwh-f,1
      """
    command = "carry 2026 2027 --summary --replace width=42in:"
    expect run_command(command, input: "{input}\n") == prints(1, """
      rows 7, same 1, changed 1, refused 4, blank 1
      3 finish=cherry is discontinued with top=laminate: choose from white, walnut, charcoal
      1 legs=crank is discontinued
      """)
  })
}

test "a summary counts a row once for a reason that it has twice" with scenarios {
  with_tool(() => {
    tops = "segment top\nG glass\nM marble\n"
    write_file("old", tops)
    write_file("new", "{tops}forbid top=glass: heavy; frail\nforbid top=glass,marble: heavy; frail")
    expect run_command("carry old new --summary", input: "part\nG\ng\n") == prints(1, """
      rows 2, same 0, changed 0, refused 2, blank 0
      2 top=glass can't be built: heavy; frail
      """)
  })
}
