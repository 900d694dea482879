// Which names are shown where there isn't room for all of them.
import json
import server/scenarios
import /src/main { expect_summary }
import /src/old_module { Position }
import /src/samples { branch, with_short }
import /src/store_map { Point, StoreMap }

// A point on a strip that only has room above the markers.
fn on_strip(
  name: Str,
  x: Int,
  text_width: Int,
  priority: Int,
  preferred_position: Position? = none,
) -> Point {
  Point { ..branch(name, x, 16, priority), text_width, preferred_position }
}

// Adds 100 stalls at the strip's right edge, where they're never shown.
fn strip_with_stalls(width: Int, points: [Point]) -> Text {
  stalls = List.filled(100, on_strip("Stall", x: width, text_width: 80, priority: 6))
  json.encode(StoreMap { width, height: 20, points: points + stalls })
}

fn omitted_stalls() -> Text {
  "Omitted:\n" + "  Stall: crowded out by the map's edge, the label of Cafe\n".repeat(100)
}

test "a name that the old module shows isn't swapped for another, where it fits as well"
    with scenarios {
  map = `
    {"width": 180, "height": 20, "points": [
      {"name": "Soho", "x": 35, "y": 16, "text_width": 40, "text_height": 10},
      {"name": "Bank", "x": 70, "y": 16, "text_width": 40, "text_height": 10},
      {"name": "Mill", "x": 25, "y": 16, "text_width": 40, "text_height": 10}
    ]}
    `
  expect_summary(map, """
                 Labels  Priority
    Old module   1 of 3         1
    This search  2 of 3         2

    Gained 1 label and lost 0. No choice of these positions does better.

    Omitted:
      Mill: crowded out by the label of Soho, the map's edge

    """)
}

test "where no layout beats the old module's, the same names are shown" with scenarios {
  map = `
    {"width": 190, "height": 20, "points": [
      {"name": "Soho", "x": 10, "y": 16, "text_width": 40, "text_height": 10},
      {"name": "Bank", "x": 45, "y": 16, "text_width": 30, "text_height": 10},
      {"name": "Mill", "x": 90, "y": 10, "text_width": 30, "text_height": 10}
    ]}
    `
  expect_summary(map, """
                 Labels  Priority
    Old module   2 of 3         2
    This search  2 of 3         2

    Gained 0 labels and lost 0. No choice of these positions does better.

    Omitted:
      Bank: crowded out by the label of Soho, the map's edge

    """)
}

test "a name is still lost where that buys a more important one" with scenarios {
  map = `
    {"width": 120, "height": 20, "points": [
      {"name": "Soho", "x": 105, "y": 16, "text_width": 30, "text_height": 10, "priority": 2},
      {"name": "Bank", "x": 85, "y": 16, "text_width": 40, "text_height": 10, "priority": 3},
      {"name": "Mill", "x": 35, "y": 16, "text_width": 40, "text_height": 10, "priority": 3}
    ]}
    `
  expect_summary(map, """
                 Labels  Priority
    Old module   2 of 3         5
    This search  2 of 3         6

    Gained 1 label and lost 1. No choice of these positions does better.

    Omitted:
      Soho: crowded out by the map's edge, the label of Bank

    """)
}

test "more priority is worth showing fewer names than the old module" with scenarios {
  map = `
    {"width": 160, "height": 20, "points": [
      {"name": "Flagship", "x": 75, "y": 16, "text_width": 60, "text_height": 10, "priority": 9},
      {"name": "Bank", "x": 90, "y": 16, "text_width": 40, "text_height": 10, "priority": 5},
      {"name": "Cafe", "x": 70, "y": 16, "text_width": 30, "text_height": 10, "priority": 1},
      {"name": "Kiosk", "x": 0, "y": 16, "text_width": 20, "text_height": 10, "priority": 1}
    ]}
    `
  expect_summary(map, """
                 Labels  Priority
    Old module   3 of 4        11
    This search  2 of 4        14

    Gained 1 label and lost 2. No choice of these positions does better.

    Omitted:
      Cafe: crowded out by the label of Bank, the label of Flagship, the map's edge
      Kiosk: crowded out by the label of Flagship, the map's edge

    """)
}

test "neither hidden branches at one address nor a preference cost a neighbor its name"
    with scenarios {
  preferred_position: Position? = each(none, some(:top_left))
  points = [
    on_strip("Bank", x: 160, text_width: 40, priority: 8, preferred_position),
    on_strip("ATM", x: 238, text_width: 10, priority: 9, preferred_position),
    on_strip("Cafe", x: 250, text_width: 40, priority: 5),
    on_strip("Flagship", x: 300, text_width: 40, priority: 10),
  ]

  expect_summary(strip_with_stalls(300, points), """
                   Labels  Priority
    Old module   3 of 104        27
    This search  4 of 104        32

    Gained 1 label and lost 0. The map is too crowded to be sure that this is the best.

    {omitted_stalls()}
    """)
}

test "a preference doesn't drop a name at the other end of the map" with scenarios {
  points = [
    on_strip("Shop", x: 150, text_width: 110, priority: 5),
    with_short(on_strip("Kiosk", x: 200, text_width: 1100, priority: 4), 30),
    on_strip("Bank", x: 860, text_width: 40, priority: 9, preferred_position: :top_left),
    on_strip("Cafe", x: 950, text_width: 40, priority: 5),
    on_strip("Flagship", x: 1000, text_width: 40, priority: 10),
  ]

  expect_summary(strip_with_stalls(1000, points), """
                   Labels  Priority
    Old module   3 of 105        24
    This search  5 of 105        33

    Gained 2 labels and lost 0. The map is too crowded to be sure that this is the best.

    Shortened:
      Kiosk, shown as K: crowded out by the map's edge

    {omitted_stalls()}
    """)
}
