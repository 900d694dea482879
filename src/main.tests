// These tests run the real main on a simulated machine, with the real Python.
import server/scenarios { CommandResult, run_command }
import ./old_module { Offer, OldModule, Position, Proposal }
import ./samples { branch, rect, with_short }
import ./store_map { Point }

// A map of one point, with any more fields that are given. They're text, so they can be invalid.
fn soho_with(fields: [Str], text_width: Str = "40") -> Text {
  more = fields.map(field => "{field}, ").join("")
  """
    \{"width": 200, "height": 100, "points": [
      \{"name": "Soho", {more}"x": 100, "y": 50, "text_width": {text_width}, "text_height": 10}
    ]}
    """
}

// The machine has one file, soho.json.
fn with_tool(scene: fn()) {
  scenarios.run(main, autostart: false, files: [("soho.json", soho_with([]))], scene)
}

// Joins the lines of some JSON that's been laid out for reading.
fn json_output(text: Str) -> CommandResult {
  CommandResult { stdout: text.lines().map(line => line.trim()).join("") + "\n" }
}

fn expect_json(map: Str, expected: Str) {
  with_tool(() => { expect run_command("", input: map) == json_output(expected) })
}

fn expect_summary(map: Str, summary: Str) {
  with_tool(() => {
    expect run_command("--summary", input: map) == CommandResult { stdout: summary }
  })
}

fn refusal(message: Str) -> CommandResult {
  CommandResult { exit_code: 2, stderr: "more-labels: {message}\n" }
}

test "a map is read from a file or from standard input" with scenarios {
  with_tool(() => {
    from_file = run_command("soho.json")
    expect from_file.exit_code == 0
      and from_file.stdout.contains(`"name":"Soho","position":"top_right"`)
    expect run_command("", input: soho_with([])) == from_file
  })
}

test "priority defaults to 1, and marker_radius to 4" with scenarios {
  with_tool(() => {
    spelled_out = soho_with([`"priority": 1`, `"marker_radius": 4`])
    expect run_command("soho.json") == run_command("", input: spelled_out)
  })
}

test "the JSON has each field that the README lists" with scenarios {
  // The only room is between the markers.
  map = `
    {"width": 70, "height": 10, "points": [
      {"name": "Kiosk", "x": 5, "y": 5, "text_width": 40, "text_height": 10},
      {"name": "Mall", "x": 65, "y": 5, "text_width": 40, "text_height": 10, "priority": 5}
    ]}
    `
  expected = `
    {"old":{"labels_shown":1,"total_priority":5},
     "new":{"labels_shown":1,"total_priority":5},
     "search":{"safe_choices":1,"tangles":0,"solved_tangles":0,"is_best_possible":true},
     "gained":[],
     "lost":[],
     "labels":[{"point":1,"name":"Mall","position":"left",
                 "box":{"left":19,"top":0,"right":59,"bottom":10}}],
     "omitted":[{"point":0,"name":"Kiosk","blocked":[
       {"position":"top_right","by":{"kind":"edge"}},
       {"position":"top_left","by":{"kind":"edge"}},
       {"position":"bottom_right","by":{"kind":"edge"}},
       {"position":"bottom_left","by":{"kind":"edge"}},
       {"position":"right","by":{"kind":"label","point":1,"name":"Mall"}},
       {"position":"left","by":{"kind":"edge"}},
       {"position":"top","by":{"kind":"edge"}},
       {"position":"bottom","by":{"kind":"edge"}}]}]}
    `
  expect_json(map, expected)
}

test "--summary prints text in place of JSON" with scenarios {
  with_tool(() => {
    expect run_command("--summary soho.json").stdout.contains("This search  1 of 1")
  })
}

test "bad input is refused, with where and why" with scenarios {
  with_tool(() => {
    expect run_command("x") == refusal(`"x": no such file or folder`)
    expect run_command("", input: soho_with([], text_width: "0"))
      == refusal(`"points[0].text_width": must be 1 to 1000000000`)
    expect run_command("", input: soho_with([`"priority": -1`]))
      == refusal(`"points[0].priority": must be 0 to 1000000000`)
    expect run_command("", input: soho_with([], text_width: "40.5"))
      == refusal(`"points[0].text_width": must be a whole number`)
    expect run_command("", input: soho_with([`"priorty": 2`]))
      == refusal(`"points[0]": line 2: priorty isn't allowed here. Did you mean priority?`)
  })
}

test "a short name needs all three fields, within their limits, and no others" with scenarios {
  with_tool(() => {
    valid = `"short": {"name": "So", "text_width": 12, "text_height": 20}`
    expect run_command("", input: soho_with([valid])).exit_code == 0
    for (short, message) in [
      (`{"text_width": 12, "text_height": 20}`, `"points[0].short.name": is needed`),
      (`{"name": "So", "text_height": 20}`, `"points[0].short.text_width": is needed`),
      (`{"name": "So", "text_width": 12}`, `"points[0].short.text_height": is needed`),
      (
        `{"name": "So", "text_width": 0, "text_height": 20}`,
        `"points[0].short.text_width": must be 1 to 1000000000`,
      ),
      (
        `{"name": "So", "text_width": 12, "text_height": 1000000001}`,
        `"points[0].short.text_height": must be 1 to 1000000000`,
      ),
      (
        `{"name": "So", "text_width": 12.5, "text_height": 20}`,
        `"points[0].short.text_width": must be a whole number`,
      ),
      (
        `{"name": "So", "text_width": 12, "priority": 2, "text_height": 20}`,
        `"points[0].short": line 2: the name at column 62 isn't allowed`,
      ),
      (`"So"`, "points[0].short"),
    ] {
      result = run_command("", input: soho_with([`"short": ` + short]))
      expect result.exit_code == 2 and result.stdout == "" and result.stderr.contains(message)
    }
  })
}

test "a short name that's null is the same as none" with scenarios {
  with_tool(() => {
    expect run_command("", input: soho_with([`"short": null`])) == run_command("soho.json")
  })
}

test "a preferred position that's null is the same as none" with scenarios {
  with_tool(() => {
    expect run_command("", input: soho_with([`"preferred_position": null`]))
      == run_command("soho.json")
  })
}

test "a preferred position has to be one of the eight, spelled as in the output" with scenarios {
  positions = "top_right, top_left, bottom_right, bottom_left, right, left, top or bottom"
  with_tool(() => {
    for value in [
      `"north"`,
      `"Left"`,
      `"top-left"`,
      `""`,
      "5",
      "false",
      `["left"]`,
      `{"left": {}}`,
    ] {
      expect run_command("", input: soho_with([`"preferred_position": ` + value]))
        == refusal(`"points[0].preferred_position": must be ` + positions)
    }
  })
}

test "if the old module's layout fails its check, none is printed" with scenarios {
  on_marker = Proposal { position: :right, box: rect(100, 45, 140, 55) }
  OldModule.place.answer_next([Offer { proposals: [on_marker], taken: 0 }])
  with_tool(() => {
    expect run_command(each("soho.json", "--summary soho.json")) == CommandResult {
      exit_code: 1,
      stderr: "more-labels: the old module's label for points[0] covers a marker\n",
    }
  })
}

test "a name on two lines is shown where the full one won't fit, and the JSON says why"
    with scenarios {
  map = `
    {"width": 80, "height": 30, "points": [
      {"name": "Central Station", "text_width": 90, "text_height": 12,
       "x": 10, "y": 15, "priority": 5,
       "short": {"name": "Central\nStation", "text_width": 42, "text_height": 24}},
      {"name": "Harbor Front", "text_width": 72, "text_height": 12,
       "x": 70, "y": 15, "priority": 2,
       "short": {"name": "Harbor Fr.", "text_width": 60, "text_height": 12}}
    ]}
    `
  expected = `
    {"old":{"labels_shown":0,"total_priority":0},
     "new":{"labels_shown":1,"total_priority":5},
     "search":{"safe_choices":1,"tangles":0,"solved_tangles":0,"is_best_possible":true},
     "gained":[0],"lost":[],
     "labels":[{"point":0,"name":"Central\nStation","position":"right",
       "box":{"left":16,"top":3,"right":58,"bottom":27},"is_short":true}],
     "omitted":[{"point":1,"name":"Harbor Front","blocked":[
       {"position":"top_right","by":{"kind":"edge"}},
       {"position":"top_left","by":{"kind":"edge"}},
       {"position":"bottom_right","by":{"kind":"edge"}},
       {"position":"bottom_left","by":{"kind":"edge"}},
       {"position":"right","by":{"kind":"edge"}},
       {"position":"left","by":{"kind":"edge"}},
       {"position":"top","by":{"kind":"edge"}},
       {"position":"bottom","by":{"kind":"edge"}},
       {"position":"top_right","by":{"kind":"edge"},"is_short":true},
       {"position":"top_left","by":{"kind":"edge"},"is_short":true},
       {"position":"bottom_right","by":{"kind":"edge"},"is_short":true},
       {"position":"bottom_left","by":{"kind":"edge"},"is_short":true},
       {"position":"right","by":{"kind":"edge"},"is_short":true},
       {"position":"left","by":{"kind":"marker","point":0,"name":"Central Station"},"is_short":true},
       {"position":"top","by":{"kind":"edge"},"is_short":true},
       {"position":"bottom","by":{"kind":"edge"},"is_short":true}]}],
     "shortened":[{"point":0,"name":"Central Station","blocked":[
       {"position":"top_right","by":{"kind":"edge"}},
       {"position":"top_left","by":{"kind":"edge"}},
       {"position":"bottom_right","by":{"kind":"edge"}},
       {"position":"bottom_left","by":{"kind":"edge"}},
       {"position":"right","by":{"kind":"edge"}},
       {"position":"left","by":{"kind":"edge"}},
       {"position":"top","by":{"kind":"edge"}},
       {"position":"bottom","by":{"kind":"edge"}}]}]}
    `
  expect_json(map, expected)
}

test "`shortened` is there, though empty, if a short name wasn't needed" with scenarios {
  map = `
    {"width": 200, "height": 100, "points": [
      {"name": "Market Hall", "text_width": 66, "text_height": 12, "x": 150, "y": 50,
       "short": {"name": "Market", "text_width": 36, "text_height": 12}}
    ]}
    `
  expected = `
    {"old":{"labels_shown":1,"total_priority":1},
     "new":{"labels_shown":1,"total_priority":1},
     "search":{"safe_choices":1,"tangles":0,"solved_tangles":0,"is_best_possible":true},
     "gained":[],"lost":[],
     "labels":[{"point":0,"name":"Market Hall","position":"top_left",
       "box":{"left":78,"top":32,"right":144,"bottom":44}}],
     "omitted":[],
     "shortened":[]}
    `
  expect_json(map, expected)
}

test "a short name fills the last gap in the old town" with scenarios {
  map = `
    {"width": 240, "height": 70, "points": [
      {"name": "Central Station", "x": 110, "y": 30, "priority": 9,
       "text_width": 90, "text_height": 12,
       "short": {"name": "Central", "text_width": 42, "text_height": 12}},
      {"name": "Market Hall", "x": 170, "y": 40, "priority": 6,
       "text_width": 66, "text_height": 12},
      {"name": "Cathedral", "x": 96, "y": 46, "priority": 5, "text_width": 54, "text_height": 12},
      {"name": "Harbor Front", "x": 215, "y": 28, "priority": 4,
       "text_width": 72, "text_height": 12},
      {"name": "Mill Lane", "x": 130, "y": 48, "priority": 3, "text_width": 54, "text_height": 12},
      {"name": "University", "x": 200, "y": 56, "priority": 2,
       "text_width": 60, "text_height": 12},
      {"name": "Ferry Kiosk", "x": 228, "y": 42, "priority": 1,
       "text_width": 66, "text_height": 12,
       "short": {"name": "F", "text_width": 6, "text_height": 12}}
    ]}
    `
  expect_summary(map, """
                 Labels  Priority
    Old module   3 of 7        17
    This search  7 of 7        30

    Gained 4 labels and lost 0. No choice of these positions does better.

    Shortened:
      Ferry Kiosk, shown as F: crowded out by the map's edge, the marker of Harbor Front, the marker of University, the marker of Market Hall

    """)
}

test "a name that would fit is shortened to make room for a neighbor" with scenarios {
  map = `
    {"width": 160, "height": 24, "points": [
      {"name": "Central Station", "x": 110, "y": 6,
       "text_width": 90, "text_height": 12, "priority": 2,
       "short": {"name": "Central", "text_width": 42, "text_height": 12}},
      {"name": "Market Hall", "x": 86, "y": 4, "text_width": 66, "text_height": 12, "priority": 1}
    ]}
    `
  expect_summary(map, """
                 Labels  Priority
    Old module   1 of 2         2
    This search  2 of 2         3

    Gained 1 label and lost 0. No choice of these positions does better.

    Shortened:
      Central Station, shown as Central: crowded out by the map's edge, the label of Market Hall, the marker of Market Hall

    """)
}

test "no name is shortened where moving labels does as well" with scenarios {
  map = `
    {"width": 190, "height": 40, "points": [
      {"name": "Central Station", "x": 128, "y": 18,
       "text_width": 90, "text_height": 12, "priority": 0,
       "short": {"name": "Central", "text_width": 42, "text_height": 12}},
      {"name": "Market Hall", "x": 24, "y": 12,
       "text_width": 66, "text_height": 12, "priority": 1,
       "short": {"name": "Market", "text_width": 36, "text_height": 12}},
      {"name": "Harbor Front", "x": 140, "y": 16,
       "text_width": 72, "text_height": 12, "priority": 2}
    ]}
    `
  expect_summary(map, """
                 Labels  Priority
    Old module   2 of 3         3
    This search  3 of 3         3

    Gained 1 label and lost 0. No choice of these positions does better.

    """)
}

test "as few names are shortened as can be" with scenarios {
  map = `
    {"width": 170, "height": 40, "points": [
      {"name": "Central Station", "x": 102, "y": 16,
       "text_width": 90, "text_height": 12, "priority": 5,
       "short": {"name": "Central", "text_width": 42, "text_height": 12}},
      {"name": "Market Hall", "x": 88, "y": 34,
       "text_width": 66, "text_height": 12, "priority": 9,
       "short": {"name": "Market", "text_width": 36, "text_height": 12}},
      {"name": "Harbor Front", "x": 58, "y": 8,
       "text_width": 72, "text_height": 12, "priority": 0,
       "short": {"name": "Harbor", "text_width": 36, "text_height": 12}}
    ]}
    `
  expect_summary(map, """
                 Labels  Priority
    Old module   1 of 3         9
    This search  3 of 3        14

    Gained 2 labels and lost 0. No choice of these positions does better.

    Shortened:
      Central Station, shown as Central: crowded out by the map's edge, the marker of Market Hall, the marker of Harbor Front

    """)
}

test "a shortened label counts at its whole priority, and is listed before the omissions"
    with scenarios {
  map = `
    {"width": 110, "height": 24, "points": [
      {"name": "Central Station", "x": 20, "y": 8,
       "text_width": 90, "text_height": 12, "priority": 9,
       "short": {"name": "Central", "text_width": 42, "text_height": 12}},
      {"name": "Market Hall", "x": 32, "y": 20,
       "text_width": 66, "text_height": 12, "priority": 5,
       "short": {"name": "Market", "text_width": 36, "text_height": 12}}
    ]}
    `
  expect_summary(map, """
                 Labels  Priority
    Old module   1 of 2         5
    This search  1 of 2         9

    Gained 1 label and lost 1. No choice of these positions does better.

    Shortened:
      Central Station, shown as Central: crowded out by the map's edge

    Omitted:
      Market Hall: crowded out by the label of Central Station, the map's edge, the marker of Central Station

    """)
}

test "a label goes to its preferred position" with scenarios {
  map = `
    {"width": 200, "height": 100, "points": [
      {"name": "Harbor Front", "x": 100, "y": 50, "text_width": 72, "text_height": 12,
       "preferred_position": "left"}
    ]}
    `
  expected = `
    {"old":{"labels_shown":1,"total_priority":1},
     "new":{"labels_shown":1,"total_priority":1},
     "search":{"safe_choices":1,"tangles":0,"solved_tangles":0,"is_best_possible":true},
     "gained":[],"lost":[],
     "labels":[
       {"point":0,"name":"Harbor Front","position":"left",
        "box":{"left":22,"top":44,"right":94,"bottom":56}}],
     "omitted":[]}
    `
  expect_json(map, expected)
}

test "each point has its own preference, or none" with scenarios {
  map = `
    {"width": 900, "height": 100, "points": [
      {"name": "Soho", "x": 70, "y": 50, "text_width": 25, "text_height": 12,
       "preferred_position": "bottom"},
      {"name": "Mill Lane", "x": 250, "y": 50, "text_width": 54, "text_height": 12,
       "preferred_position": "top"},
      {"name": "Cathedral", "x": 450, "y": 50, "text_width": 54, "text_height": 12,
       "preferred_position": null},
      {"name": "Central Station", "x": 700, "y": 50, "text_width": 90, "text_height": 12,
       "short": {"name": "Central", "text_width": 42, "text_height": 12},
       "preferred_position": "bottom_left"}
    ]}
    `
  expected = `
    {"old":{"labels_shown":4,"total_priority":4},
     "new":{"labels_shown":4,"total_priority":4},
     "search":{"safe_choices":4,"tangles":0,"solved_tangles":0,"is_best_possible":true},
     "gained":[],"lost":[],
     "labels":[
       {"point":0,"name":"Soho","position":"bottom",
        "box":{"left":58,"top":56,"right":83,"bottom":68}},
       {"point":1,"name":"Mill Lane","position":"top",
        "box":{"left":223,"top":32,"right":277,"bottom":44}},
       {"point":2,"name":"Cathedral","position":"top_right",
        "box":{"left":456,"top":32,"right":510,"bottom":44}},
       {"point":3,"name":"Central Station","position":"bottom_left",
        "box":{"left":604,"top":56,"right":694,"bottom":68}}],
     "omitted":[],
     "shortened":[]}
    `
  expect_json(map, expected)
}

test "a label whose preferred position is blocked takes the first of the others" with scenarios {
  map = `
    {"width": 300, "height": 100, "points": [
      {"name": "Ferry Kiosk", "x": 30, "y": 50, "text_width": 66, "text_height": 12,
       "preferred_position": "left"},
      {"name": "Soho", "x": 200, "y": 50, "text_width": 24, "text_height": 12,
       "preferred_position": "bottom"},
      {"name": "Mill Lane", "x": 200, "y": 66, "text_width": 54, "text_height": 12,
       "preferred_position": "bottom"}
    ]}
    `
  expected = `
    {"old":{"labels_shown":3,"total_priority":3},
     "new":{"labels_shown":3,"total_priority":3},
     "search":{"safe_choices":3,"tangles":0,"solved_tangles":0,"is_best_possible":true},
     "gained":[],"lost":[],
     "labels":[
       {"point":0,"name":"Ferry Kiosk","position":"top_right",
        "box":{"left":36,"top":32,"right":102,"bottom":44}},
       {"point":1,"name":"Soho","position":"top_right",
        "box":{"left":206,"top":32,"right":230,"bottom":44}},
       {"point":2,"name":"Mill Lane","position":"bottom",
        "box":{"left":173,"top":72,"right":227,"bottom":84}}],
     "omitted":[]}
    `
  expect_json(map, expected)
}

test "a preference isn't worth a neighbor's name" with scenarios {
  map = `
    {"width": 170, "height": 12, "points": [
      {"name": "Market Hall", "x": 80, "y": 6, "text_width": 66, "text_height": 12,
       "priority": 5, "preferred_position": "left"},
      {"name": "Soho", "x": 0, "y": 6, "text_width": 24, "text_height": 12}
    ]}
    `
  expected = `
    {"old":{"labels_shown":2,"total_priority":6},
     "new":{"labels_shown":2,"total_priority":6},
     "search":{"safe_choices":2,"tangles":0,"solved_tangles":0,"is_best_possible":true},
     "gained":[],"lost":[],
     "labels":[
       {"point":0,"name":"Market Hall","position":"right",
        "box":{"left":86,"top":0,"right":152,"bottom":12}},
       {"point":1,"name":"Soho","position":"right",
        "box":{"left":6,"top":0,"right":30,"bottom":12}}],
     "omitted":[]}
    `
  expect_json(map, expected)
}

test "a shortened label goes to its preferred position, and `blocked` keeps its order"
    with scenarios {
  map = `
    {"width": 120, "height": 60, "points": [
      {"name": "Central Station North", "x": 60, "y": 30, "text_width": 126, "text_height": 12,
       "short": {"name": "Central", "text_width": 42, "text_height": 12},
       "preferred_position": "bottom"}
    ]}
    `
  expected = `
    {"old":{"labels_shown":0,"total_priority":0},
     "new":{"labels_shown":1,"total_priority":1},
     "search":{"safe_choices":1,"tangles":0,"solved_tangles":0,"is_best_possible":true},
     "gained":[0],"lost":[],
     "labels":[
       {"point":0,"name":"Central","position":"bottom",
        "box":{"left":39,"top":36,"right":81,"bottom":48},"is_short":true}],
     "omitted":[],
     "shortened":[
       {"point":0,"name":"Central Station North","blocked":[
         {"position":"top_right","by":{"kind":"edge"}},
         {"position":"top_left","by":{"kind":"edge"}},
         {"position":"bottom_right","by":{"kind":"edge"}},
         {"position":"bottom_left","by":{"kind":"edge"}},
         {"position":"right","by":{"kind":"edge"}},
         {"position":"left","by":{"kind":"edge"}},
         {"position":"top","by":{"kind":"edge"}},
         {"position":"bottom","by":{"kind":"edge"}}]}]}
    `
  expect_json(map, expected)
}

test "an omitted label's `blocked` keeps its order too" with scenarios {
  map = `
    {"width": 60, "height": 40, "points": [
      {"name": "Harbor Front", "x": 30, "y": 20, "text_width": 72, "text_height": 12,
       "preferred_position": "bottom_left"}
    ]}
    `
  expected = `
    {"old":{"labels_shown":0,"total_priority":0},
     "new":{"labels_shown":0,"total_priority":0},
     "search":{"safe_choices":0,"tangles":0,"solved_tangles":0,"is_best_possible":true},
     "gained":[],"lost":[],
     "labels":[],
     "omitted":[
       {"point":0,"name":"Harbor Front","blocked":[
         {"position":"top_right","by":{"kind":"edge"}},
         {"position":"top_left","by":{"kind":"edge"}},
         {"position":"bottom_right","by":{"kind":"edge"}},
         {"position":"bottom_left","by":{"kind":"edge"}},
         {"position":"right","by":{"kind":"edge"}},
         {"position":"left","by":{"kind":"edge"}},
         {"position":"top","by":{"kind":"edge"}},
         {"position":"bottom","by":{"kind":"edge"}}]}]}
    `
  expect_json(map, expected)
}

test "a label gives up its preferred position so that a neighbor is shown" with scenarios {
  map = `
    {"width": 170, "height": 12, "points": [
      {"name": "Market Hall", "x": 80, "y": 6, "text_width": 66, "text_height": 12,
       "priority": 5, "preferred_position": "right"},
      {"name": "Soho", "x": 170, "y": 6, "text_width": 24, "text_height": 12,
       "preferred_position": "left"}
    ]}
    `
  expected = `
    {"old":{"labels_shown":1,"total_priority":5},
     "new":{"labels_shown":2,"total_priority":6},
     "search":{"safe_choices":2,"tangles":0,"solved_tangles":0,"is_best_possible":true},
     "gained":[1],"lost":[],
     "labels":[
       {"point":0,"name":"Market Hall","position":"left",
        "box":{"left":8,"top":0,"right":74,"bottom":12}},
       {"point":1,"name":"Soho","position":"left",
        "box":{"left":140,"top":0,"right":164,"bottom":12}}],
     "omitted":[]}
    `
  expect_json(map, expected)
}

test "the summary says nothing about preferences" with scenarios {
  with_tool(() => {
    expect run_command("--summary", input: soho_with([`"preferred_position": "left"`]))
      == run_command("--summary soho.json")
  })
}

test "a name that the old module shows isn't swapped for another, where it fits as well"
    with scenarios {
  map = `
    {"width": 180, "height": 20, "points": [
      {"name": "Soho", "x": 35, "y": 16, "text_width": 40, "text_height": 10},
      {"name": "Bank", "x": 70, "y": 16, "text_width": 40, "text_height": 10},
      {"name": "Mill", "x": 25, "y": 16, "text_width": 40, "text_height": 10}
    ]}
    `
  expect_summary(map, """
                 Labels  Priority
    Old module   1 of 3         1
    This search  2 of 3         2

    Gained 1 label and lost 0. No choice of these positions does better.

    Omitted:
      Mill: crowded out by the label of Soho, the map's edge

    """)
}

test "where no layout beats the old module's, the same names are shown" with scenarios {
  map = `
    {"width": 190, "height": 20, "points": [
      {"name": "Soho", "x": 10, "y": 16, "text_width": 40, "text_height": 10},
      {"name": "Bank", "x": 45, "y": 16, "text_width": 30, "text_height": 10},
      {"name": "Mill", "x": 90, "y": 10, "text_width": 30, "text_height": 10}
    ]}
    `
  expect_summary(map, """
                 Labels  Priority
    Old module   2 of 3         2
    This search  2 of 3         2

    Gained 0 labels and lost 0. No choice of these positions does better.

    Omitted:
      Bank: crowded out by the label of Soho, the map's edge

    """)
}

test "a name is still lost where that buys a more important one" with scenarios {
  map = `
    {"width": 120, "height": 20, "points": [
      {"name": "Soho", "x": 105, "y": 16, "text_width": 30, "text_height": 10, "priority": 2},
      {"name": "Bank", "x": 85, "y": 16, "text_width": 40, "text_height": 10, "priority": 3},
      {"name": "Mill", "x": 35, "y": 16, "text_width": 40, "text_height": 10, "priority": 3}
    ]}
    `
  expect_summary(map, """
                 Labels  Priority
    Old module   2 of 3         5
    This search  2 of 3         6

    Gained 1 label and lost 1. No choice of these positions does better.

    Omitted:
      Soho: crowded out by the map's edge, the label of Bank

    """)
}

// A point on a strip that only has room above the markers.
fn on_strip(
  name: Str,
  x: Int,
  text_width: Int,
  priority: Int,
  preferred_position: Position? = none,
) -> Point {
  Point { ..branch(name, x, 16, priority), text_width, preferred_position }
}

// Adds 100 stalls at the strip's right edge, where they're never shown.
fn strip_with_stalls(width: Int, points: [Point]) -> Text {
  stalls = List.filled(100, on_strip("Stall", x: width, text_width: 80, priority: 6))
  json.encode(StoreMap { width, height: 20, points: points + stalls })
}

fn omitted_stalls() -> Text {
  "Omitted:\n" + "  Stall: crowded out by the map's edge, the label of Cafe\n".repeat(100)
}

test "neither hidden branches at one address nor a preference cost a neighbor its name"
    with scenarios {
  preferred_position: Position? = each(none, some(:top_left))
  points = [
    on_strip("Bank", x: 160, text_width: 40, priority: 8, preferred_position),
    on_strip("ATM", x: 238, text_width: 10, priority: 9, preferred_position),
    on_strip("Cafe", x: 250, text_width: 40, priority: 5),
    on_strip("Flagship", x: 300, text_width: 40, priority: 10),
  ]

  expect_summary(strip_with_stalls(300, points), """
                   Labels  Priority
    Old module   3 of 104        27
    This search  4 of 104        32

    Gained 1 label and lost 0. The map is too crowded to be sure that this is the best.

    {omitted_stalls()}
    """)
}

test "a preference doesn't drop a name at the other end of the map" with scenarios {
  points = [
    on_strip("Shop", x: 150, text_width: 110, priority: 5),
    with_short(on_strip("Kiosk", x: 200, text_width: 1100, priority: 4), 30),
    on_strip("Bank", x: 860, text_width: 40, priority: 9, preferred_position: :top_left),
    on_strip("Cafe", x: 950, text_width: 40, priority: 5),
    on_strip("Flagship", x: 1000, text_width: 40, priority: 10),
  ]

  expect_summary(strip_with_stalls(1000, points), """
                   Labels  Priority
    Old module   3 of 105        24
    This search  5 of 105        33

    Gained 2 labels and lost 0. The map is too crowded to be sure that this is the best.

    Shortened:
      Kiosk, shown as K: crowded out by the map's edge

    {omitted_stalls()}
    """)
}

test "a name is never shortened just to get its preferred position" with scenarios {
  map = `
    {"width": 200, "height": 100, "points": [
      {"name": "Central Station", "x": 50, "y": 50, "text_width": 90, "text_height": 10,
       "preferred_position": "left",
       "short": {"name": "Central", "text_width": 40, "text_height": 10}}
    ]}
    `
  expected = `
    {"old":{"labels_shown":1,"total_priority":1},
     "new":{"labels_shown":1,"total_priority":1},
     "search":{"safe_choices":1,"tangles":0,"solved_tangles":0,"is_best_possible":true},
     "gained":[],"lost":[],
     "labels":[
       {"point":0,"name":"Central Station","position":"top_right",
        "box":{"left":56,"top":34,"right":146,"bottom":44}}],
     "omitted":[],
     "shortened":[]}
    `
  expect_json(map, expected)
}

test "a map with no points gets an empty report" with scenarios {
  expected = `
    {"old":{"labels_shown":0,"total_priority":0},
     "new":{"labels_shown":0,"total_priority":0},
     "search":{"safe_choices":0,"tangles":0,"solved_tangles":0,"is_best_possible":true},
     "gained":[],"lost":[],"labels":[],"omitted":[]}
    `
  expect_json(`{"width": 200, "height": 100, "points": []}`, expected)
}

test "a box keeps clear of a marker of any size, and an odd width is centered to the right"
    with scenarios {
  map = `
    {"width": 300, "height": 60, "points": [
      {"name": "Airport", "x": 20, "y": 30, "text_width": 41, "text_height": 12,
       "marker_radius": 16, "priority": 3},
      {"name": "Pier", "x": 279, "y": 9, "text_width": 41, "text_height": 11,
       "marker_radius": 1, "priority": 0, "preferred_position": "bottom"}
    ]}
    `
  expected = `
    {"old":{"labels_shown":2,"total_priority":3},
     "new":{"labels_shown":2,"total_priority":3},
     "search":{"safe_choices":2,"tangles":0,"solved_tangles":0,"is_best_possible":true},
     "gained":[],"lost":[],
     "labels":[
       {"point":0,"name":"Airport","position":"top_right",
        "box":{"left":38,"top":0,"right":79,"bottom":12}},
       {"point":1,"name":"Pier","position":"bottom",
        "box":{"left":259,"top":12,"right":300,"bottom":23}}],
     "omitted":[]}
    `
  with_tool(() => {
    scenarios.write_file("town.json", map)
    expect run_command("town.json") == json_output(expected)
  })
}

test "every number may be at its limit" with scenarios {
  map = `
    {"width": 1000000000, "height": 1000000000, "points": [
      {"name": "North", "x": 1000000000, "y": 0, "priority": 1000000000,
       "text_width": 999999994, "text_height": 10},
      {"name": "South", "x": 0, "y": 1000000000, "priority": 1000000000,
       "text_width": 999999994, "text_height": 10},
      {"name": "Far", "x": -1000000000, "y": -1000000000, "priority": 1000000000,
       "text_width": 1000000000, "text_height": 1000000000, "marker_radius": 1000000000}
    ]}
    `
  expected = `
    {"old":{"labels_shown":2,"total_priority":2000000000},
     "new":{"labels_shown":2,"total_priority":2000000000},
     "search":{"safe_choices":2,"tangles":0,"solved_tangles":0,"is_best_possible":true},
     "gained":[],"lost":[],
     "labels":[
       {"point":0,"name":"North","position":"bottom_left",
        "box":{"left":0,"top":6,"right":999999994,"bottom":16}},
       {"point":1,"name":"South","position":"top_right",
        "box":{"left":6,"top":999999984,"right":1000000000,"bottom":999999994}}],
     "omitted":[
       {"point":2,"name":"Far","blocked":[
         {"position":"top_right","by":{"kind":"edge"}},
         {"position":"top_left","by":{"kind":"edge"}},
         {"position":"bottom_right","by":{"kind":"edge"}},
         {"position":"bottom_left","by":{"kind":"edge"}},
         {"position":"right","by":{"kind":"edge"}},
         {"position":"left","by":{"kind":"edge"}},
         {"position":"top","by":{"kind":"edge"}},
         {"position":"bottom","by":{"kind":"edge"}}]}]}
    `
  expect_json(map, expected)
}

test "two names may touch" with scenarios {
  map = `
    {"width": 112, "height": 10, "points": [
      {"name": "Soho", "x": 0, "y": 5, "text_width": 50, "text_height": 10},
      {"name": "Camden", "x": 112, "y": 5, "text_width": 50, "text_height": 10}
    ]}
    `
  expect_summary(map, """
                 Labels  Priority
    Old module   2 of 2         2
    This search  2 of 2         2

    Gained 0 labels and lost 0. No choice of these positions does better.

    """)
}

test "a point that's off the map can take the room of one that's on it" with scenarios {
  map = `
    {"width": 70, "height": 20, "points": [
      {"name": "Away", "x": -5, "y": 16, "text_width": 40, "text_height": 10, "priority": 2},
      {"name": "Here", "x": 50, "y": 16, "text_width": 40, "text_height": 10}
    ]}
    `
  expect_summary(map, """
                 Labels  Priority
    Old module   1 of 2         2
    This search  1 of 2         2

    Gained 0 labels and lost 0. No choice of these positions does better.

    Omitted:
      Here: crowded out by the map's edge, the label of Away

    """)
}

test "more priority is worth showing fewer names than the old module" with scenarios {
  map = `
    {"width": 160, "height": 20, "points": [
      {"name": "Flagship", "x": 75, "y": 16, "text_width": 60, "text_height": 10, "priority": 9},
      {"name": "Bank", "x": 90, "y": 16, "text_width": 40, "text_height": 10, "priority": 5},
      {"name": "Cafe", "x": 70, "y": 16, "text_width": 30, "text_height": 10, "priority": 1},
      {"name": "Kiosk", "x": 0, "y": 16, "text_width": 20, "text_height": 10, "priority": 1}
    ]}
    `
  expect_summary(map, """
                 Labels  Priority
    Old module   3 of 4        11
    This search  2 of 4        14

    Gained 1 label and lost 2. No choice of these positions does better.

    Omitted:
      Cafe: crowded out by the label of Bank, the label of Flagship, the map's edge
      Kiosk: crowded out by the label of Flagship, the map's edge

    """)
}

test "two branches may have the same name, and the summary lists each" with scenarios {
  map = `
    {"width": 70, "height": 10, "points": [
      {"name": "Costa", "x": 5, "y": 5, "text_width": 40, "text_height": 10},
      {"name": "Costa", "x": 30, "y": 5, "text_width": 90, "text_height": 10}
    ]}
    `
  expect_summary(map, """
                 Labels  Priority
    Old module   0 of 2         0
    This search  0 of 2         0

    Gained 0 labels and lost 0. No choice of these positions does better.

    Omitted:
      Costa: crowded out by the map's edge, the marker of Costa
      Costa: crowded out by the map's edge

    """)
}
