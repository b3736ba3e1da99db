import ./route { Route }

type Foot = Int where 0 <= it < 12
type Length = Int where 1 <= it <= 3
type Lot = a | b | c | d | e | f  // The first two are cleared, and the last two closed.

test "the stretches agree with a map of each foot" (
  wanted: [(Foot, Length, Lot)],
  a: Foot,
  b: Foot,
) {
  var route = Route(Span { from: 0, to: 15 }), map = List.filled(15, Ground.unmapped)
  for (from, length, lot) in wanted {
    is_free = map[from..from + length].all(ground => ground is :unmapped)
    route.cross(Crossing { span: Span { from, to: from + length }, parcel: lot.name }) catch _ {
      expect not is_free
      continue
    }

    expect is_free
    for foot in from..from + length {
      map[foot] = match lot {
        :a | :b => :cleared
        :c | :d => :blocked(lot.name)
        :e | :f => :closed
      }
    }
  }

  part = Span { from: min(a, b), to: max(a, b) + 1 }
  done = Done { cleared: Set<Code>.of(["a", "b"]), closed: Set<Code>.of(["e", "f"]) }
  found = divide(part, route.crossings, done)
  expect found.flat_map(stretch => List.filled(stretch.span.to - stretch.span.from, stretch.ground))
    == map[part.from..part.to]
  for i in 1..found.size { expect found[i - 1].ground != found[i].ground }
}
