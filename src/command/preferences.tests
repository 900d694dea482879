// Where labels go when their points have preferred positions.
import server/scenarios
import /src/main { expect_json }

test "a label goes to its preferred position" with scenarios {
  map = `
    {"width": 200, "height": 100, "points": [
      {"name": "Harbor Front", "x": 100, "y": 50, "text_width": 72, "text_height": 12,
       "preferred_position": "left"}
    ]}
    `
  expected = `
    {"old":{"labels_shown":1,"total_priority":1},
     "new":{"labels_shown":1,"total_priority":1},
     "search":{"safe_choices":1,"tangles":0,"solved_tangles":0,"is_best_possible":true},
     "gained":[],"lost":[],
     "labels":[
       {"point":0,"name":"Harbor Front","position":"left",
        "box":{"left":22,"top":44,"right":94,"bottom":56}}],
     "omitted":[]}
    `
  expect_json(map, expected)
}

test "each point has its own preference, or none" with scenarios {
  map = `
    {"width": 900, "height": 100, "points": [
      {"name": "Soho", "x": 70, "y": 50, "text_width": 25, "text_height": 12,
       "preferred_position": "bottom"},
      {"name": "Mill Lane", "x": 250, "y": 50, "text_width": 54, "text_height": 12,
       "preferred_position": "top"},
      {"name": "Cathedral", "x": 450, "y": 50, "text_width": 54, "text_height": 12,
       "preferred_position": null},
      {"name": "Central Station", "x": 700, "y": 50, "text_width": 90, "text_height": 12,
       "short": {"name": "Central", "text_width": 42, "text_height": 12},
       "preferred_position": "bottom_left"}
    ]}
    `
  expected = `
    {"old":{"labels_shown":4,"total_priority":4},
     "new":{"labels_shown":4,"total_priority":4},
     "search":{"safe_choices":4,"tangles":0,"solved_tangles":0,"is_best_possible":true},
     "gained":[],"lost":[],
     "labels":[
       {"point":0,"name":"Soho","position":"bottom",
        "box":{"left":58,"top":56,"right":83,"bottom":68}},
       {"point":1,"name":"Mill Lane","position":"top",
        "box":{"left":223,"top":32,"right":277,"bottom":44}},
       {"point":2,"name":"Cathedral","position":"top_right",
        "box":{"left":456,"top":32,"right":510,"bottom":44}},
       {"point":3,"name":"Central Station","position":"bottom_left",
        "box":{"left":604,"top":56,"right":694,"bottom":68}}],
     "omitted":[],
     "shortened":[]}
    `
  expect_json(map, expected)
}

test "a label whose preferred position is blocked takes the first of the others" with scenarios {
  map = `
    {"width": 300, "height": 100, "points": [
      {"name": "Ferry Kiosk", "x": 30, "y": 50, "text_width": 66, "text_height": 12,
       "preferred_position": "left"},
      {"name": "Soho", "x": 200, "y": 50, "text_width": 24, "text_height": 12,
       "preferred_position": "bottom"},
      {"name": "Mill Lane", "x": 200, "y": 66, "text_width": 54, "text_height": 12,
       "preferred_position": "bottom"}
    ]}
    `
  expected = `
    {"old":{"labels_shown":3,"total_priority":3},
     "new":{"labels_shown":3,"total_priority":3},
     "search":{"safe_choices":3,"tangles":0,"solved_tangles":0,"is_best_possible":true},
     "gained":[],"lost":[],
     "labels":[
       {"point":0,"name":"Ferry Kiosk","position":"top_right",
        "box":{"left":36,"top":32,"right":102,"bottom":44}},
       {"point":1,"name":"Soho","position":"top_right",
        "box":{"left":206,"top":32,"right":230,"bottom":44}},
       {"point":2,"name":"Mill Lane","position":"bottom",
        "box":{"left":173,"top":72,"right":227,"bottom":84}}],
     "omitted":[]}
    `
  expect_json(map, expected)
}

test "a preference isn't worth a neighbor's name" with scenarios {
  map = `
    {"width": 170, "height": 12, "points": [
      {"name": "Market Hall", "x": 80, "y": 6, "text_width": 66, "text_height": 12,
       "priority": 5, "preferred_position": "left"},
      {"name": "Soho", "x": 0, "y": 6, "text_width": 24, "text_height": 12}
    ]}
    `
  expected = `
    {"old":{"labels_shown":2,"total_priority":6},
     "new":{"labels_shown":2,"total_priority":6},
     "search":{"safe_choices":2,"tangles":0,"solved_tangles":0,"is_best_possible":true},
     "gained":[],"lost":[],
     "labels":[
       {"point":0,"name":"Market Hall","position":"right",
        "box":{"left":86,"top":0,"right":152,"bottom":12}},
       {"point":1,"name":"Soho","position":"right",
        "box":{"left":6,"top":0,"right":30,"bottom":12}}],
     "omitted":[]}
    `
  expect_json(map, expected)
}

test "a label gives up its preferred position so that a neighbor is shown" with scenarios {
  map = `
    {"width": 170, "height": 12, "points": [
      {"name": "Market Hall", "x": 80, "y": 6, "text_width": 66, "text_height": 12,
       "priority": 5, "preferred_position": "right"},
      {"name": "Soho", "x": 170, "y": 6, "text_width": 24, "text_height": 12,
       "preferred_position": "left"}
    ]}
    `
  expected = `
    {"old":{"labels_shown":1,"total_priority":5},
     "new":{"labels_shown":2,"total_priority":6},
     "search":{"safe_choices":2,"tangles":0,"solved_tangles":0,"is_best_possible":true},
     "gained":[1],"lost":[],
     "labels":[
       {"point":0,"name":"Market Hall","position":"left",
        "box":{"left":8,"top":0,"right":74,"bottom":12}},
       {"point":1,"name":"Soho","position":"left",
        "box":{"left":140,"top":0,"right":164,"bottom":12}}],
     "omitted":[]}
    `
  expect_json(map, expected)
}

test "a name is never shortened just to get its preferred position" with scenarios {
  map = `
    {"width": 200, "height": 100, "points": [
      {"name": "Central Station", "x": 50, "y": 50, "text_width": 90, "text_height": 10,
       "preferred_position": "left",
       "short": {"name": "Central", "text_width": 40, "text_height": 10}}
    ]}
    `
  expected = `
    {"old":{"labels_shown":1,"total_priority":1},
     "new":{"labels_shown":1,"total_priority":1},
     "search":{"safe_choices":1,"tangles":0,"solved_tangles":0,"is_best_possible":true},
     "gained":[],"lost":[],
     "labels":[
       {"point":0,"name":"Central Station","position":"top_right",
        "box":{"left":56,"top":34,"right":146,"bottom":44}}],
     "omitted":[],
     "shortened":[]}
    `
  expect_json(map, expected)
}

test "a shortened label goes to its preferred position, and `blocked` keeps its order"
    with scenarios {
  map = `
    {"width": 120, "height": 60, "points": [
      {"name": "Central Station North", "x": 60, "y": 30, "text_width": 126, "text_height": 12,
       "short": {"name": "Central", "text_width": 42, "text_height": 12},
       "preferred_position": "bottom"}
    ]}
    `
  expected = `
    {"old":{"labels_shown":0,"total_priority":0},
     "new":{"labels_shown":1,"total_priority":1},
     "search":{"safe_choices":1,"tangles":0,"solved_tangles":0,"is_best_possible":true},
     "gained":[0],"lost":[],
     "labels":[
       {"point":0,"name":"Central","position":"bottom",
        "box":{"left":39,"top":36,"right":81,"bottom":48},"is_short":true}],
     "omitted":[],
     "shortened":[
       {"point":0,"name":"Central Station North","blocked":[
         {"position":"top_right","by":{"kind":"edge"}},
         {"position":"top_left","by":{"kind":"edge"}},
         {"position":"bottom_right","by":{"kind":"edge"}},
         {"position":"bottom_left","by":{"kind":"edge"}},
         {"position":"right","by":{"kind":"edge"}},
         {"position":"left","by":{"kind":"edge"}},
         {"position":"top","by":{"kind":"edge"}},
         {"position":"bottom","by":{"kind":"edge"}}]}]}
    `
  expect_json(map, expected)
}

test "an omitted label's `blocked` keeps its order too" with scenarios {
  map = `
    {"width": 60, "height": 40, "points": [
      {"name": "Harbor Front", "x": 30, "y": 20, "text_width": 72, "text_height": 12,
       "preferred_position": "bottom_left"}
    ]}
    `
  expected = `
    {"old":{"labels_shown":0,"total_priority":0},
     "new":{"labels_shown":0,"total_priority":0},
     "search":{"safe_choices":0,"tangles":0,"solved_tangles":0,"is_best_possible":true},
     "gained":[],"lost":[],
     "labels":[],
     "omitted":[
       {"point":0,"name":"Harbor Front","blocked":[
         {"position":"top_right","by":{"kind":"edge"}},
         {"position":"top_left","by":{"kind":"edge"}},
         {"position":"bottom_right","by":{"kind":"edge"}},
         {"position":"bottom_left","by":{"kind":"edge"}},
         {"position":"right","by":{"kind":"edge"}},
         {"position":"left","by":{"kind":"edge"}},
         {"position":"top","by":{"kind":"edge"}},
         {"position":"bottom","by":{"kind":"edge"}}]}]}
    `
  expect_json(map, expected)
}
