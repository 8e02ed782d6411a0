fn exact(from: Size, to: Size) -> Step { Step { from, to, is_lossy: false } }
fn lossy(from: Size, to: Size) -> Step { Step { from, to, is_lossy: true } }

fn order_of(size: Size, steps: [Step]) -> Order {
  require every step in steps { step.to < size }

  Order(List.filled_by(size, kind => steps.filter(step => step.from == kind)))
}

test "a kind widens to itself and along its steps, but not back or across" {
  order = order_of(4, [exact(0, 1), exact(1, 3), exact(2, 3)])
  expect order.route(1, 1) == []
  expect order.route(0, 3) == [exact(0, 1), exact(1, 3)]
  expect not order.widens(3, 0) and not order.widens(0, 2)
}

test "a long exact route beats a short lossy one" {
  order = order_of(4, [lossy(0, 3), exact(0, 1), exact(1, 2), exact(2, 3)])
  expect order.route(0, 3) == [exact(0, 1), exact(1, 2), exact(2, 3)]
}

test "of routes with as many losses, the shortest wins" {
  order = order_of(3, [exact(0, 1), lossy(1, 2), lossy(0, 2)])
  expect order.route(0, 2) == [lossy(0, 2)]
}

test "of routes that cost the same, the one whose step was listed first wins" {
  order = order_of(4, [exact(0, 2), exact(0, 1), exact(1, 3), exact(2, 3)])
  expect order.route(0, 3) == [exact(0, 2), exact(2, 3)]
}

test "the narrowest common kind may be an operand, a third kind or missing" {
  order = order_of(5, [exact(0, 2), exact(1, 2), exact(2, 3)])
  expect order.narrowest([0, 0]) == [0]
  expect order.narrowest([2, 0]) == [2]
  expect order.narrowest([0, 1]) == [2]
  expect order.narrowest([0, 4]) == []
}

test "kinds are equally narrow if neither widens to the other, even if one is nearer" {
  order =
    order_of(6, [exact(0, 3), exact(1, 3), exact(0, 2), exact(2, 4), exact(1, 4), exact(3, 5)])
  expect order.narrowest([0, 1]) == [3, 4]
  expect order.narrowest([0, 1, 2]) == [4]
}
