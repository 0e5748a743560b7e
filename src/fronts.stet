// A few linear equations that have independent errors, and the way to take an unknown out of them.
//
// Two equations are mixed by a Givens rotation that's written in terms of their deviations, and not
// their weights. So one may be all but exact and the other all but useless, as in fusion.

import ./rounding { Magnitudes, stand_in_noise_multiple }

// A pivot of this quality is good enough. One that's below the least waits for a later front.
const good_quality = 0.5
const least_quality = 0.01

// An unknown, numbered 6 * place + quantity. Each frame has three shifts and then three turns.
internal type Column = Int

// The shortest and the longest lever by which a network's turns move its frames.
internal data Levers { shortest: F64, longest: F64 }

// One equation's coefficients. Its gap is kept elsewhere, at `id`.
internal data Row { id: Size, values: List<F64>, deviation: F64, magnitudes: Magnitudes }

// A `multiple` of the pivot's equation was taken from the other, and then a `share` of what was
// left was added to the pivot's, which made their errors independent again. A trace is a multiple
// that can't be told from rounding. It may still be real, so a blunder's effects follow it, as the
// coefficients did. Gaps don't, since that would bend an exact equation.
internal data Mix { pivot: Size, other: Size, multiple: F64, share: F64, is_trace: Bool = false }

// The size of a whole system of equations.
internal data Extent { equations: Size, unknowns: Size }

// Some of a system's equations, which have a value for each of the same columns.
internal type Front {
  internal readonly extent: Extent,
  internal readonly columns: List<Column>,
  internal readonly rows: List<Row>,
}
  claim rows_fit(@rows, @columns.size, @extent.equations)
  claim columns_fit(@columns, @extent.unknowns)

internal spec fn columns_fit(columns: [Column], unknowns: Int) -> Bool {
  every column in columns { 0 <= column < unknowns }
}

internal spec fn rows_fit(rows: [Row], width: Int, equations: Int) -> Bool {
  every row in rows { row.values.size == width and row.id < equations }
}

internal spec fn mixes_fit(mixes: [Mix], equations: Int) -> Bool {
  every mix in mixes { mix.pivot < equations and mix.other < equations }
}

fn Row.is_noise(self, value: F64, column: Column) -> Bool {
  multiple = if @magnitudes.is_stand_in(@deviation) { stand_in_noise_multiple } else { 1.0 }
  @magnitudes.is_noise(value / multiple, is_turn(column))
}

internal fn Front.new(extent: Extent, take columns: List<Column>, take rows: List<Row>) -> Front {
  proved require rows_fit(rows, columns.size, extent.equations)
  proved require columns_fit(columns, extent.unknowns)

  claim result.extent == extent

  Front { extent, columns, rows }
}

internal fn Front.merged(extent: Extent, take parts: List<Front>) -> Front {
  proved require every part in parts { part.extent == extent }

  claim result.extent == extent

  var columns = List<Column>(), rows = List<Row>()
  for part in parts {
    invariant columns_fit(columns, extent.unknowns)

    columns.extend(part.columns)
  }

  columns.sort()
  columns.dedup()
  for part in take parts { rows.append(part.rows_with(columns)) }

  Front { extent, columns, rows }
}

// Drops the columns that no row has a use for, and returns the rows that have no unknown left.
// What looks like rounding is kept, since it may be a real trace that another row will cancel.
internal fn Front.trimmed(take self) -> (Front, List<Row>) {
  claim result.0.extent == @extent and rows_fit(result.1, 0, @extent.equations)

  Front { extent, columns, rows } = take self
  var is_used = List.filled(columns.size, false), kept = List<Row>(), emptied = List<Row>()
  for row in take rows {
    var is_empty = true
    for at, value in row.values {
      if value != 0.0 { (is_used[at], is_empty) = (true, false) }
    }

    if is_empty { emptied.push(Row { ..row, values: [] }) } else { kept.push(row) }
  }

  var used = List<Column>()
  for at, column in columns {
    if is_used[at] { used.push(column) }
  }

  narrowed = Front { extent, columns, rows: kept }.rows_with(used)
  (Front { extent, columns: used, rows: narrowed }, emptied)
}

// Leaves just one equation with an unknown that's below `limit`, and removes it. It comes with that
// unknown's place among the columns. It's none if there's no unknown that can safely be taken out.
internal fn Front.take_pivot(
  edit self,
  limit: Column,
  levers: Levers,
  edit mixes: List<Mix>,
) -> (Row, Size)? {
  proved require mixes_fit(mixes, @extent.equations)

  claim @extent == old @extent and @columns == old @columns and mixes_fit(mixes, @extent.equations)
  claim if result is not none { @rows.size < old @rows.size }
  claim if result is some((row, at)) {
    at < @columns.size and row.values.size == @columns.size and row.id < @extent.equations
  }

  (chosen, at) = try @choose_pivot(limit, levers)
  var pivot = @rows.swap_remove(chosen)
  for index in 0..@rows.size {
    if clear(edit pivot, edit @rows[index], at, @columns[at]) is some(mix) { mixes.push(mix) }
  }

  (pivot, at)
}

// Mixes the equations until there are no more of them than unknowns, apart from empty ones.
internal fn Front.condense(edit self, levers: Levers, edit mixes: List<Mix>) {
  proved require mixes_fit(mixes, @extent.equations)

  claim @extent == old @extent and mixes_fit(mixes, @extent.equations)

  var kept = List<Row>()
  while @take_pivot(@extent.unknowns, levers, edit mixes) is some((row, _)) {
    decreases @rows.size

    kept.push(row)
  }

  // No pivot is left to cancel what the rest still have, so that really is rounding.
  for edit row in @rows { row.values = List.filled(@columns.size, 0.0) }
  @rows.append(kept)
}

// A pivot has to be the surest equation for its unknown, or it would spoil a surer one. Of those
// that are good enough, the surest goes first, so that its rounding isn't mixed into weaker ones.
fn Front.choose_pivot(self, limit: Column, levers: Levers) -> (Size, Size)? {
  claim if result is some((index, at)) { index < @rows.size and at < @columns.size }

  var best: (Size, Size)? = none, best_rank = (least_quality, 0.0)
  for at, column in @columns {
    if column >= limit { continue }
    surest = @surest_row(at) else continue
    row = @rows[surest]
    unit = if is_turn(column) { 1.0 } else { levers.longest }
    weight = row.values[at].abs() * unit / row.deviation
    if (good_quality, weight) <= best_rank { continue }
    rank = (min(@quality(surest, at, levers), good_quality), weight)
    if rank > best_rank { (best, best_rank) = ((surest, at), rank) }
  }

  best
}

fn Front.surest_row(self, at: Size) -> Size? {
  proved require at < @columns.size

  claim if result is some(index) { index < @rows.size }

  var surest: Size? = none, most = 0.0
  for index, row in @rows {
    size = row.values[at].abs()
    if size > most * row.deviation and not row.is_noise(size, @columns[at]) {
      (surest, most) = (index, size / row.deviation)
    }
  }

  surest
}

// How large a coefficient is beside the rest of its row. Dividing by a small one would swamp the
// other equations with this one, as it can where two exact directions are nearly the same. Shifts
// and turns are compared by whichever lever favors the pivot, since waiting makes the work slower.
fn Front.quality(self, index: Size, at: Size, levers: Levers) -> F64 {
  proved require index < @rows.size and at < @columns.size

  values = @rows[index].values
  var shift = 0.0, turn = 0.0
  for i, column in @columns {
    size = values[i].abs()
    if is_turn(column) { turn = max(turn, size) } else { shift = max(shift, size) }
  }

  // No lever accounts for turns that large, so the row is about angles.
  is_angle = turn > 8.0 * shift * levers.longest
  rest = if not is_turn(@columns[at]) {
    max(shift, turn / levers.longest)
  } else if is_angle {
    turn
  } else {
    shift * levers.shortest
  }

  values[at].abs() / rest
}

// This front's rows, with a value for each of `columns`.
internal fn Front.rows_with(take self, columns: [Column]) -> List<Row> {
  claim rows_fit(result, columns.size, @extent.equations)

  if @columns == columns { return @rows }
  positions = columns.map(column => @columns.find(column))
  var rows = take @rows
  for edit row in rows {
    row.values = positions.map(position => if position is some(at) { row.values[at] } else { 0.0 })
  }

  rows
}

// Takes the unknown at `at` out of `other`, and leaves the pivot with all that both knew of it.
fn clear(edit pivot: Row, edit other: Row, at: Size, column: Column) -> Mix? {
  proved require at < pivot.values.size and other.values.size == pivot.values.size

  claim pivot.id == old pivot.id and pivot.values.size == old pivot.values.size
  claim other.id == old other.id and other.values.size == old other.values.size
  claim if result is some(mix) { mix.pivot == pivot.id and mix.other == other.id }

  if other.values[at] == 0.0 { return none }
  multiple = other.values[at] / pivot.values[at]
  if other.is_noise(other.values[at], column) {
    // It tells nothing, but just dropping it would keep the rest of the row from canceling later.
    add_multiples(edit pivot.values, edit other.values, multiple, 0.0)
    other.values[at] = 0.0
    return Mix { pivot: pivot.id, other: other.id, multiple, share: 0.0, is_trace: true }
  }

  ratio = pivot.deviation / other.deviation
  tangent = multiple * ratio
  secant = (1.0 + tangent * tangent).sqrt()
  share = tangent * ratio / (secant * secant)
  add_multiples(edit pivot.values, edit other.values, multiple, share)
  other.values[at] = 0.0
  other.deviation *= secant
  pivot.deviation /= secant

  // The pivot's own rounding shrinks with its error. Otherwise it would grow, in sigmas, with each
  // mix along a chain of loops, until real measurements were taken for rounding.
  other_magnitudes = other.magnitudes
  other.magnitudes.include(pivot.magnitudes, multiple)
  pivot.magnitudes = Magnitudes {
    shift: pivot.magnitudes.shift / secant,
    turn: pivot.magnitudes.turn / secant,
  }

  pivot.magnitudes.include(other_magnitudes, share)
  Mix { pivot: pivot.id, other: other.id, multiple, share }
}

// Nearly all of a large network's time is spent here.
internal fn add_multiples(edit pivot: [F64], edit other: [F64], multiple: F64, share: F64) {
  require pivot.size == other.size

  for i in 0..pivot.size {
    other[i] -= multiple * pivot[i]
    pivot[i] += share * other[i]
  }
}

internal fn is_turn(column: Column) -> Bool { column % 6 >= 3 }
