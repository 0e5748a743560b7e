const levers = Levers { shortest: 1.0, longest: 1.0 }

const extent = Extent { equations: 2, unknowns: 12 }

fn row(id: Size, take values: List<F64>, deviation: F64) -> Row {
  Row { id, values, deviation, magnitudes: Magnitudes { shift: 1.0, turn: 1.0 } }
}

test "two readings of one unknown become their weighted mean and their difference" {
  var front = Front(extent, [0], [row(0, [1.0], 4.0), row(1, [1.0], 3.0)])
  var mixes = List<Mix>()
  (pivot, _) = front.take_pivot(6, levers, edit mixes) else panic("no pivot")
  expect pivot.id == 1 and pivot.deviation.is_near(2.4, 1e-15)
  expect mixes[0].share.is_near(0.36, 1e-15)
  (rest, emptied) = front.trimmed()
  expect emptied.map(left => left.deviation) == [5.0]
  expect rest.rows.is_empty() and rest.columns.is_empty()
}

test "a trace of rounding in an exact equation doesn't overrule a measurement" {
  var front = Front(extent, [0], [row(0, [1e-16], 1e-40), row(1, [1.0], 0.1)])
  var mixes = List<Mix>()
  (pivot, _) = front.take_pivot(6, levers, edit mixes) else panic("no pivot")
  expect pivot.id == 1
    and pivot.deviation == 0.1
    and mixes.all(mix => mix.is_trace and mix.share == 0.0)
}

test "an unknown waits if its surest equation is mostly about a later one" {
  rows: List<Row> = [row(0, [1e-8, 1.0], 1e-40), row(1, [1.0, 0.0], 0.1)]
  var front = Front(extent, [0, 6], rows), mixes = List<Mix>()
  expect front.take_pivot(6, levers, edit mixes) is none
  expect front.take_pivot(12, levers, edit mixes) is some((pivot, 1)) and pivot.id == 0
  expect front.take_pivot(12, levers, edit mixes) is some((pivot, 0)) and pivot.deviation == 0.1
}

test "merged fronts have each other's columns" {
  first = Front(extent, [0, 7], [row(0, [1.0, 2.0], 1.0)])
  second = Front(extent, [7, 3], [row(1, [3.0, 4.0], 1.0)])
  front = Front.merged(extent, [first, second])
  expect front.columns == [0, 3, 7]
  expect front.rows[0].values == [1.0, 0.0, 2.0] and front.rows[1].values == [0.0, 4.0, 3.0]
}

test "the surest pivot goes first, so its rounding isn't mixed into a weaker equation" {
  rows: List<Row> = [row(0, [1.0, 0.0], 1.0), row(1, [0.5e-6, 1.0], 1e-6)]
  var front = Front(extent, [0, 1], rows), mixes = List<Mix>()
  expect front.take_pivot(6, levers, edit mixes) is some((pivot, 1)) and pivot.id == 1
  expect front.take_pivot(6, levers, edit mixes) is some((pivot, 0))
    and pivot.magnitudes.shift == 1.0
}
