// Where a label's box may be.
import server/scenarios { run_command }
import /src/main { expect_json, expect_summary, json_output, with_tool }

test "a box keeps clear of a marker of any size, and an odd width is centered to the right"
    with scenarios {
  map = `
    {"width": 300, "height": 60, "points": [
      {"name": "Airport", "x": 20, "y": 30, "text_width": 41, "text_height": 12,
       "marker_radius": 16, "priority": 3},
      {"name": "Pier", "x": 279, "y": 9, "text_width": 41, "text_height": 11,
       "marker_radius": 1, "priority": 0, "preferred_position": "bottom"}
    ]}
    `
  expected = `
    {"old":{"labels_shown":2,"total_priority":3},
     "new":{"labels_shown":2,"total_priority":3},
     "search":{"safe_choices":2,"tangles":0,"solved_tangles":0,"is_best_possible":true},
     "gained":[],"lost":[],
     "labels":[
       {"point":0,"name":"Airport","position":"top_right",
        "box":{"left":38,"top":0,"right":79,"bottom":12}},
       {"point":1,"name":"Pier","position":"bottom",
        "box":{"left":259,"top":12,"right":300,"bottom":23}}],
     "omitted":[]}
    `
  with_tool(() => {
    scenarios.write_file("town.json", map)
    expect run_command("town.json") == json_output(expected)
  })
}

test "two names may touch" with scenarios {
  map = `
    {"width": 112, "height": 10, "points": [
      {"name": "Soho", "x": 0, "y": 5, "text_width": 50, "text_height": 10},
      {"name": "Camden", "x": 112, "y": 5, "text_width": 50, "text_height": 10}
    ]}
    `
  expect_summary(map, """
                 Labels  Priority
    Old module   2 of 2         2
    This search  2 of 2         2

    Gained 0 labels and lost 0. No choice of these positions does better.

    """)
}

test "a point that's off the map can take the room of one that's on it" with scenarios {
  map = `
    {"width": 70, "height": 20, "points": [
      {"name": "Away", "x": -5, "y": 16, "text_width": 40, "text_height": 10, "priority": 2},
      {"name": "Here", "x": 50, "y": 16, "text_width": 40, "text_height": 10}
    ]}
    `
  expect_summary(map, """
                 Labels  Priority
    Old module   1 of 2         2
    This search  1 of 2         2

    Gained 0 labels and lost 0. No choice of these positions does better.

    Omitted:
      Here: crowded out by the map's edge, the label of Away

    """)
}

test "every number may be at its limit" with scenarios {
  map = `
    {"width": 1000000000, "height": 1000000000, "points": [
      {"name": "North", "x": 1000000000, "y": 0, "priority": 1000000000,
       "text_width": 999999994, "text_height": 10},
      {"name": "South", "x": 0, "y": 1000000000, "priority": 1000000000,
       "text_width": 999999994, "text_height": 10},
      {"name": "Far", "x": -1000000000, "y": -1000000000, "priority": 1000000000,
       "text_width": 1000000000, "text_height": 1000000000, "marker_radius": 1000000000}
    ]}
    `
  expected = `
    {"old":{"labels_shown":2,"total_priority":2000000000},
     "new":{"labels_shown":2,"total_priority":2000000000},
     "search":{"safe_choices":2,"tangles":0,"solved_tangles":0,"is_best_possible":true},
     "gained":[],"lost":[],
     "labels":[
       {"point":0,"name":"North","position":"bottom_left",
        "box":{"left":0,"top":6,"right":999999994,"bottom":16}},
       {"point":1,"name":"South","position":"top_right",
        "box":{"left":6,"top":999999984,"right":1000000000,"bottom":999999994}}],
     "omitted":[
       {"point":2,"name":"Far","blocked":[
         {"position":"top_right","by":{"kind":"edge"}},
         {"position":"top_left","by":{"kind":"edge"}},
         {"position":"bottom_right","by":{"kind":"edge"}},
         {"position":"bottom_left","by":{"kind":"edge"}},
         {"position":"right","by":{"kind":"edge"}},
         {"position":"left","by":{"kind":"edge"}},
         {"position":"top","by":{"kind":"edge"}},
         {"position":"bottom","by":{"kind":"edge"}}]}]}
    `
  expect_json(map, expected)
}
