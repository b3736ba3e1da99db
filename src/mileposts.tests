import ./route { Span }

// Lays out stretches that begin at `start`. Each is given by its end and its ground.
fn shown(start: Feet, ends: [(Feet, Ground)]) -> List<(Text, Ground)> {
  var found = List<Stretch>(), from = start
  for (to, ground) in ends {
    found.push(Stretch { span: Span { from, to }, ground })
    from = to
  }

  lay_out(found).map(line => (line.place(), line.ground))
}

const c: Ground = :blocked("C")
const d: Ground = :blocked("D")

fn each_done() -> Ground { each(Ground.cleared, Ground.closed) }

// Mileposts 0.24, 0.25 and 0.26 are at 1267.2, 1320 and 1372.8 feet.

test "ends go to the nearest milepost, and a stretch of no length is left out" {
  short = each(c, Ground.unmapped, Ground.cleared, Ground.closed)
  expect shown(0, [(1_300, d), (1_340, short), (2_000, d)]) == [("0.00-0.38 mi", d)]
  expect shown(1_300, [(1_340, short)]).is_empty()
  expect shown(27, [(1_293, c), (1_294, d)]) == [("0.01-0.24 mi", c), ("0.24-0.25 mi", d)]
}

test "a cleared or closed stretch doesn't grow over its neighbors" {
  done = each_done()
  expect shown(0, [(1_280, c), (2_630, done), (5_280, :unmapped)])
    == [("0.00-0.25 mi", c), ("0.25-0.49 mi", done), ("0.49-1.00 mi", Ground.unmapped)]
}

test "one foot in the way keeps cleared or closed stretches apart" {
  (done, in_the_way, foot) = (each_done(), each(d, Ground.unmapped), each(1_320, 1_346, 1_371))
  expect shown(0, [(foot, done), (foot + 1, in_the_way), (2_640, done)])
    == [("0.00-0.25 mi", done), ("0.25-0.26 mi", in_the_way), ("0.26-0.50 mi", done)]
}

test "a cleared or closed stretch that fills no hundredth is left out" {
  done = each_done()
  expect shown(0, [(1_270, d), (1_370, done), (2_640, d)]) == [("0.00-0.50 mi", d)]
  expect shown(0, [(1_270, c), (1_310, done), (2_640, d)])
    == [("0.00-0.25 mi", c), ("0.25-0.50 mi", d)]
}

test "a hundredth that's part cleared and part closed is on no line" {
  expect shown(0, [(each(1_268, 1_319), :cleared), (2_640, :closed)])
    == [("0.00-0.24 mi", Ground.cleared), ("0.25-0.50 mi", Ground.closed)]
  expect shown(0, [(1_300, :cleared), (1_310, :closed), (2_640, :cleared)])
    == [("0.00-0.24 mi", Ground.cleared), ("0.25-0.50 mi", Ground.cleared)]
}
