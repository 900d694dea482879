// When a name is shortened, and how that's reported.
import server/scenarios
import /src/main { expect_json, expect_summary }

test "a name on two lines is shown where the full one won't fit, and the JSON says why"
    with scenarios {
  map = `
    {"width": 80, "height": 30, "points": [
      {"name": "Central Station", "text_width": 90, "text_height": 12,
       "x": 10, "y": 15, "priority": 5,
       "short": {"name": "Central\nStation", "text_width": 42, "text_height": 24}},
      {"name": "Harbor Front", "text_width": 72, "text_height": 12,
       "x": 70, "y": 15, "priority": 2,
       "short": {"name": "Harbor Fr.", "text_width": 60, "text_height": 12}}
    ]}
    `
  expected = `
    {"old":{"labels_shown":0,"total_priority":0},
     "new":{"labels_shown":1,"total_priority":5},
     "search":{"safe_choices":1,"tangles":0,"solved_tangles":0,"is_best_possible":true},
     "gained":[0],"lost":[],
     "labels":[{"point":0,"name":"Central\nStation","position":"right",
       "box":{"left":16,"top":3,"right":58,"bottom":27},"is_short":true}],
     "omitted":[{"point":1,"name":"Harbor Front","blocked":[
       {"position":"top_right","by":{"kind":"edge"}},
       {"position":"top_left","by":{"kind":"edge"}},
       {"position":"bottom_right","by":{"kind":"edge"}},
       {"position":"bottom_left","by":{"kind":"edge"}},
       {"position":"right","by":{"kind":"edge"}},
       {"position":"left","by":{"kind":"edge"}},
       {"position":"top","by":{"kind":"edge"}},
       {"position":"bottom","by":{"kind":"edge"}},
       {"position":"top_right","by":{"kind":"edge"},"is_short":true},
       {"position":"top_left","by":{"kind":"edge"},"is_short":true},
       {"position":"bottom_right","by":{"kind":"edge"},"is_short":true},
       {"position":"bottom_left","by":{"kind":"edge"},"is_short":true},
       {"position":"right","by":{"kind":"edge"},"is_short":true},
       {"position":"left","by":{"kind":"marker","point":0,"name":"Central Station"},"is_short":true},
       {"position":"top","by":{"kind":"edge"},"is_short":true},
       {"position":"bottom","by":{"kind":"edge"},"is_short":true}]}],
     "shortened":[{"point":0,"name":"Central Station","blocked":[
       {"position":"top_right","by":{"kind":"edge"}},
       {"position":"top_left","by":{"kind":"edge"}},
       {"position":"bottom_right","by":{"kind":"edge"}},
       {"position":"bottom_left","by":{"kind":"edge"}},
       {"position":"right","by":{"kind":"edge"}},
       {"position":"left","by":{"kind":"edge"}},
       {"position":"top","by":{"kind":"edge"}},
       {"position":"bottom","by":{"kind":"edge"}}]}]}
    `
  expect_json(map, expected)
}

test "a short name fills the last gap in the old town" with scenarios {
  map = `
    {"width": 240, "height": 70, "points": [
      {"name": "Central Station", "x": 110, "y": 30, "priority": 9,
       "text_width": 90, "text_height": 12,
       "short": {"name": "Central", "text_width": 42, "text_height": 12}},
      {"name": "Market Hall", "x": 170, "y": 40, "priority": 6,
       "text_width": 66, "text_height": 12},
      {"name": "Cathedral", "x": 96, "y": 46, "priority": 5, "text_width": 54, "text_height": 12},
      {"name": "Harbor Front", "x": 215, "y": 28, "priority": 4,
       "text_width": 72, "text_height": 12},
      {"name": "Mill Lane", "x": 130, "y": 48, "priority": 3, "text_width": 54, "text_height": 12},
      {"name": "University", "x": 200, "y": 56, "priority": 2,
       "text_width": 60, "text_height": 12},
      {"name": "Ferry Kiosk", "x": 228, "y": 42, "priority": 1,
       "text_width": 66, "text_height": 12,
       "short": {"name": "F", "text_width": 6, "text_height": 12}}
    ]}
    `
  expect_summary(map, """
                 Labels  Priority
    Old module   3 of 7        17
    This search  7 of 7        30

    Gained 4 labels and lost 0. No choice of these positions does better.

    Shortened:
      Ferry Kiosk, shown as F: crowded out by the map's edge, the marker of Harbor Front, the marker of University, the marker of Market Hall

    """)
}

test "a name that would fit is shortened to make room for a neighbor" with scenarios {
  map = `
    {"width": 160, "height": 24, "points": [
      {"name": "Central Station", "x": 110, "y": 6,
       "text_width": 90, "text_height": 12, "priority": 2,
       "short": {"name": "Central", "text_width": 42, "text_height": 12}},
      {"name": "Market Hall", "x": 86, "y": 4, "text_width": 66, "text_height": 12, "priority": 1}
    ]}
    `
  expect_summary(map, """
                 Labels  Priority
    Old module   1 of 2         2
    This search  2 of 2         3

    Gained 1 label and lost 0. No choice of these positions does better.

    Shortened:
      Central Station, shown as Central: crowded out by the map's edge, the label of Market Hall, the marker of Market Hall

    """)
}

test "no name is shortened where moving labels does as well" with scenarios {
  map = `
    {"width": 190, "height": 40, "points": [
      {"name": "Central Station", "x": 128, "y": 18,
       "text_width": 90, "text_height": 12, "priority": 0,
       "short": {"name": "Central", "text_width": 42, "text_height": 12}},
      {"name": "Market Hall", "x": 24, "y": 12,
       "text_width": 66, "text_height": 12, "priority": 1,
       "short": {"name": "Market", "text_width": 36, "text_height": 12}},
      {"name": "Harbor Front", "x": 140, "y": 16,
       "text_width": 72, "text_height": 12, "priority": 2}
    ]}
    `
  expect_summary(map, """
                 Labels  Priority
    Old module   2 of 3         3
    This search  3 of 3         3

    Gained 1 label and lost 0. No choice of these positions does better.

    """)
}

test "as few names are shortened as can be" with scenarios {
  map = `
    {"width": 170, "height": 40, "points": [
      {"name": "Central Station", "x": 102, "y": 16,
       "text_width": 90, "text_height": 12, "priority": 5,
       "short": {"name": "Central", "text_width": 42, "text_height": 12}},
      {"name": "Market Hall", "x": 88, "y": 34,
       "text_width": 66, "text_height": 12, "priority": 9,
       "short": {"name": "Market", "text_width": 36, "text_height": 12}},
      {"name": "Harbor Front", "x": 58, "y": 8,
       "text_width": 72, "text_height": 12, "priority": 0,
       "short": {"name": "Harbor", "text_width": 36, "text_height": 12}}
    ]}
    `
  expect_summary(map, """
                 Labels  Priority
    Old module   1 of 3         9
    This search  3 of 3        14

    Gained 2 labels and lost 0. No choice of these positions does better.

    Shortened:
      Central Station, shown as Central: crowded out by the map's edge, the marker of Market Hall, the marker of Harbor Front

    """)
}

test "a shortened label counts at its whole priority, and is listed before the omissions"
    with scenarios {
  map = `
    {"width": 110, "height": 24, "points": [
      {"name": "Central Station", "x": 20, "y": 8,
       "text_width": 90, "text_height": 12, "priority": 9,
       "short": {"name": "Central", "text_width": 42, "text_height": 12}},
      {"name": "Market Hall", "x": 32, "y": 20,
       "text_width": 66, "text_height": 12, "priority": 5,
       "short": {"name": "Market", "text_width": 36, "text_height": 12}}
    ]}
    `
  expect_summary(map, """
                 Labels  Priority
    Old module   1 of 2         5
    This search  1 of 2         9

    Gained 1 label and lost 1. No choice of these positions does better.

    Shortened:
      Central Station, shown as Central: crowded out by the map's edge

    Omitted:
      Market Hall: crowded out by the label of Central Station, the map's edge, the marker of Central Station

    """)
}
