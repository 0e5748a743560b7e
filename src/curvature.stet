// What a search has learned from its last few steps about how its slope changes. This is the method
// of Broyden, Fletcher, Goldfarb and Shanno, with a limited memory.

const max_lessons = 20

// A step and the change in slope that it made. Their dot product, `bend`, is above zero.
type Lesson { step: List<F64>, change: List<F64>, bend: F64 }

// `size` is that of every step and slope.
internal type Curvature { internal readonly size: Size, lessons: List<Lesson> }
  claim every lesson in @lessons { lesson.step.size == @size and lesson.change.size == @size }

// At first, the slope is taken to change by just as much as the step.
internal fn Curvature.new(size: Size) -> Curvature { Curvature { size, lessons: [] } }

internal fn Curvature.learn(edit self, take step: List<F64>, take change: List<F64>) {
  proved require step.size == @size and change.size == @size

  claim @size == old @size

  (bend, square) = (dot(step, change), dot(step, step))
  if not (square > 0.0) { return }
  if bend > 0.0 {
    if @lessons.size == max_lessons { @lessons.remove(0) }
    @lessons.push(Lesson { step, change, bend })
  } else {
    // The slope got steeper, as it does on the way down from a ridge, so go twice as far that way.
    share = min(length(change) / length(step), 1.0) / 2.0
    @lessons = [Lesson { change: times(step, share), step, bend: share * square }]
  }
}

// The step that should bring this slope to zero.
internal fn Curvature.step_for(self, slope: [F64]) -> List<F64> {
  proved require slope.size == @size

  claim result.size == @size

  var step = times(slope, -1.0), shares = List.filled(@lessons.size, 0.0)
  for i, lesson in reverse @lessons {
    shares[i] = dot(lesson.step, step) / lesson.bend
    step = plus(step, lesson.change, -shares[i])
  }

  // Ways that it hasn't tried are taken to be as steep as the last one, if that was steep.
  if @lessons.last() is some(last) {
    step = times(step, min(last.bend / dot(last.change, last.change), 1.0))
  }

  for i, lesson in @lessons {
    step = plus(step, lesson.step, shares[i] - dot(lesson.change, step) / lesson.bend)
  }

  step
}

internal fn dot(values: [F64], others: [F64]) -> F64 {
  proved require others.size == values.size

  var total = 0.0
  for i, value in values { total += value * others[i] }
  total
}

internal fn length(values: [F64]) -> F64 { dot(values, values).sqrt() }

internal fn plus(values: [F64], others: [F64], multiple: F64) -> List<F64> {
  proved require others.size == values.size

  claim result.size == values.size

  List.filled_by(values.size, i => values[i] + multiple * others[i])
}

internal fn times(values: [F64], factor: F64) -> List<F64> { values.map(value => value * factor) }
