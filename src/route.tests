import ./refusal { Refusal }

fn crossing(from: Feet, to: Feet, parcel: Code) -> Crossing {
  Crossing { span: Span { from, to }, parcel }
}

test "crossings may touch, but can't overlap or run off the end" {
  var route = Route(Span { from: 0, to: 100 })
  route.cross(crossing(40, 60, "B"))
  (from, to) = each((40, 60), (0, 41), (59, 100), (45, 50), (0, 100))
  expect route.cross(crossing(from, to, "X")) fails Refusal {
    reason: "the route already crosses B at 40-60 ft",
  }

  expect route.cross(crossing(60, 101, "X")) fails Refusal { reason: "the route ends at 100 ft" }

  route.cross(crossing(60, 100, "C"))
  route.cross(crossing(0, 40, "A"))
  expect route.crossings.map(each => each.parcel) == ["A", "B", "C"]
}

test "a route can't be shortened past a crossing" {
  var route = Route(Span { from: 0, to: 100 })
  route.cross(crossing(40, 60, "B"))
  expect route.resize(Span { from: 0, to: 59 }) fails _
  expect route.uncross(41) fails _
  expect route.uncross(40).parcel == "B"
  route.resize(Span { from: 0, to: 59 })
}
