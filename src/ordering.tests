fn numbers(count: Size) -> List<Size> { List<Size>.filled_by(count, number => number) }

test "every frame has a place of its own" (pairs: List<(u8, u8)>) {
  links = pairs.map(((from, to)) => Link { from: from % 10, to: to % 10 })
  expect elimination_places(10, links, numbers(10)).sorted() == numbers(10)
}

test "a frame that all the others are measured from waits until the end" {
  var links = List<Link>()
  for stop in 1..20 {
    links.extend([Link { from: 0, to: stop }, Link { from: stop, to: stop + 1 }])
  }

  expect elimination_places(21, links, numbers(21))[0] >= 18
}
