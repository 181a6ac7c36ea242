import ./scheme_file

const text = """
  segment top
    L laminate
    G glass
    V veneer
  segment finish when top=laminate
    WN walnut
  segment finish when top=laminate,veneer
    OK oak
  forbid top=veneer,laminate finish=walnut: sold out
  forbid top=laminate
  """

test "the first menu that applies is used, and a segment with none is left out" {
  scheme = scheme_file.parse(text)
  [top, finish] = scheme.segments else panic("two segments")
  offered = top.menus[0].choices.map(choice => menu_for(finish, [choice])?.choices[0].code else "")
  expect offered == ["WN", "", "OK"]
}

test "every broken ban is named by the choices that were made" {
  scheme = scheme_file.parse(text)
  laminate = scheme.segments[0].menus[0].choices[0]
  glass = scheme.segments[0].menus[0].choices[1]
  walnut = scheme.segments[1].menus[0].choices[0]
  expect spell([laminate, walnut]) == "LWN" and spell([glass, none]) == "G"
  expect clashes(scheme, [glass, none]).is_empty()
  expect clashes(scheme, [laminate, walnut]) == [
    Clash { labels: [laminate.label, walnut.label], reason: "sold out" },
    Clash { labels: [laminate.label], reason: "" },
  ]
}
