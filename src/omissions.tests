import ./old_module { OldModule }
import ./samples { strip }

test "an obstacle is named for each proposal" {
  // Kiosk is moved between the left edge and Flagship's marker.
  var map = strip()
  map.points[1].x = 10
  offers = OldModule.place(map)
  layout = Layout.checked(map, [offers[0].proposals[4], none])
  [kiosk] = explain(map, offers, layout) else panic("one label is omitted")
  expect kiosk.point == 1 and kiosk.name == "Kiosk" and kiosk.blocked.size == 8
  expect kiosk.blocked.filter(blocked => blocked.by is not :edge)
    == [Blocked { position: :right, by: :marker(Owner { point: 0, name: "Flagship" }) }]
}

test "a label is blamed where nothing fixed is in the way" {
  map = strip()
  offers = OldModule.place(map)
  layout = Layout.checked(map, [none, offers[1].proposals[5]])
  markers = map.markers()
  boxes = RectIndex.of([layout.labels[0].box])
  expect find_obstacle(offers[0].proposals[4].box, map, markers, layout.labels, boxes)
    == :label(Owner { point: 1, name: "Kiosk" })
  expect find_obstacle(offers[0].proposals[5].box, map, markers, layout.labels, boxes) is none
}
