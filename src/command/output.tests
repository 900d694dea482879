// The form of what the command prints.
import server/scenarios { CommandResult, run_command }
import /src/main { expect_json, expect_summary, soho_with, with_tool }
import /src/old_module { Offer, OldModule, Proposal }
import /src/samples { rect }

test "the JSON has each field that the README lists" with scenarios {
  // The only room is between the markers.
  map = `
    {"width": 70, "height": 10, "points": [
      {"name": "Kiosk", "x": 5, "y": 5, "text_width": 40, "text_height": 10},
      {"name": "Mall", "x": 65, "y": 5, "text_width": 40, "text_height": 10, "priority": 5}
    ]}
    `
  expected = `
    {"old":{"labels_shown":1,"total_priority":5},
     "new":{"labels_shown":1,"total_priority":5},
     "search":{"safe_choices":1,"tangles":0,"solved_tangles":0,"is_best_possible":true},
     "gained":[],
     "lost":[],
     "labels":[{"point":1,"name":"Mall","position":"left",
                 "box":{"left":19,"top":0,"right":59,"bottom":10}}],
     "omitted":[{"point":0,"name":"Kiosk","blocked":[
       {"position":"top_right","by":{"kind":"edge"}},
       {"position":"top_left","by":{"kind":"edge"}},
       {"position":"bottom_right","by":{"kind":"edge"}},
       {"position":"bottom_left","by":{"kind":"edge"}},
       {"position":"right","by":{"kind":"label","point":1,"name":"Mall"}},
       {"position":"left","by":{"kind":"edge"}},
       {"position":"top","by":{"kind":"edge"}},
       {"position":"bottom","by":{"kind":"edge"}}]}]}
    `
  expect_json(map, expected)
}

test "a map with no points gets an empty report" with scenarios {
  expected = `
    {"old":{"labels_shown":0,"total_priority":0},
     "new":{"labels_shown":0,"total_priority":0},
     "search":{"safe_choices":0,"tangles":0,"solved_tangles":0,"is_best_possible":true},
     "gained":[],"lost":[],"labels":[],"omitted":[]}
    `
  expect_json(`{"width": 200, "height": 100, "points": []}`, expected)
}

test "`shortened` is there, though empty, if a short name wasn't needed" with scenarios {
  map = `
    {"width": 200, "height": 100, "points": [
      {"name": "Market Hall", "text_width": 66, "text_height": 12, "x": 150, "y": 50,
       "short": {"name": "Market", "text_width": 36, "text_height": 12}}
    ]}
    `
  expected = `
    {"old":{"labels_shown":1,"total_priority":1},
     "new":{"labels_shown":1,"total_priority":1},
     "search":{"safe_choices":1,"tangles":0,"solved_tangles":0,"is_best_possible":true},
     "gained":[],"lost":[],
     "labels":[{"point":0,"name":"Market Hall","position":"top_left",
       "box":{"left":78,"top":32,"right":144,"bottom":44}}],
     "omitted":[],
     "shortened":[]}
    `
  expect_json(map, expected)
}

test "--summary prints text in place of JSON" with scenarios {
  with_tool(() => {
    expect run_command("--summary soho.json").stdout.contains("This search  1 of 1")
  })
}

test "two branches may have the same name, and the summary lists each" with scenarios {
  map = `
    {"width": 70, "height": 10, "points": [
      {"name": "Costa", "x": 5, "y": 5, "text_width": 40, "text_height": 10},
      {"name": "Costa", "x": 30, "y": 5, "text_width": 90, "text_height": 10}
    ]}
    `
  expect_summary(map, """
                 Labels  Priority
    Old module   0 of 2         0
    This search  0 of 2         0

    Gained 0 labels and lost 0. No choice of these positions does better.

    Omitted:
      Costa: crowded out by the map's edge, the marker of Costa
      Costa: crowded out by the map's edge

    """)
}

test "the summary says nothing about preferences" with scenarios {
  with_tool(() => {
    expect run_command("--summary", input: soho_with([`"preferred_position": "left"`]))
      == run_command("--summary soho.json")
  })
}

test "if the old module's layout fails its check, none is printed" with scenarios {
  on_marker = Proposal { position: :right, box: rect(100, 45, 140, 55) }
  OldModule.place.answer_next([Offer { proposals: [on_marker], taken: 0 }])
  with_tool(() => {
    expect run_command(each("soho.json", "--summary soho.json")) == CommandResult {
      exit_code: 1,
      stderr: "more-labels: the old module's label for points[0] covers a marker\n",
    }
  })
}
