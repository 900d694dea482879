import ./layout { Layout }
import ./old_module { OldModule }
import ./samples { rect, strip }

test "an obstacle is named for each proposal" {
  // Kiosk is moved between the left edge and Flagship's marker.
  var map = strip()
  map.points[1].x = 10
  offers = OldModule.place(map)
  layout = Layout.checked(map, [offers[0].proposals[4], none])
  [kiosk] = explain(layout.omitted, map, offers, layout.labels) else panic("one label is omitted")
  expect kiosk.point == 1 and kiosk.name == "Kiosk" and kiosk.blocked.size == 8
  expect kiosk.blocked.filter(blocked => blocked.by is not :edge)
    == [Blocked { position: :right, by: :marker(Owner { point: 0, name: "Flagship" }) }]
}

test "a label is blamed where nothing fixed is in the way" {
  map = strip()
  offers = OldModule.place(map)
  layout = Layout.checked(map, [none, offers[1].proposals[5]])
  markers = map.markers()
  boxes = RectIndex.of([layout.labels[0].box])
  expect find_obstacle(offers[0].proposals[4].box, 0, map, markers, layout.labels, boxes)
    == :label(Owner { point: 1, name: "Kiosk" })
  expect find_obstacle(offers[0].proposals[5].box, 0, map, markers, layout.labels, boxes) is none
}

test "a point's own label is never blamed, whichever is found first" {
  map = StoreMap { ..strip(), height: 100 }
  labels = [0, 1].map(point => Label {
    point,
    name: "short",
    position: :bottom,
    box: rect(point * 20, 50, point * 20 + 20, 60),
    is_short: true,
  })

  boxes = RectIndex.of(labels.map(label => label.box))
  (point, other) = each((0, 1), (1, 0))
  expect find_obstacle(rect(0, 50, 40, 60), point, map, map.markers(), labels, boxes)
    == :label(Owner { point: other, name: map.points[other].name })
  expect find_obstacle(labels[point].box, point, map, map.markers(), labels, boxes) is none
}
