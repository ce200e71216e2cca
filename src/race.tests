import ./fixtures { parked }
import ./track { Pose }

test "a plan is accepted only for the order that it finishes in" {
  routes = parked([46, 50, 44])
  expect Race.accept(Order { horses: [1, 0, 2] }, [], routes) is not none
  expect Race.accept(Order { horses: [0, 1, 2] }, [], routes) is none
  expect Race.accept(Order { horses: [1, 2, 0] }, [], routes) is none
}

test "reaching the post on the same tick is a dead heat" {
  expect Race.accept(Order { horses: [0, 1] }, [], parked([53, 52])) is none
  expect Race.accept(Order { horses: [0, 1] }, [], parked([52, 51])) is not none
}

test "the runner-up has to be beaten by less than a length, whenever the winner gets home" {
  front = each(40, 52, 63)
  expect Race.accept(Order { horses: [0, 1] }, [], parked([front, front - 7])) is not none
  expect Race.accept(Order { horses: [0, 1] }, [], parked([front, front - 8])) is none
}

test "a wider margin is accepted only if it's the one asked for" {
  gap = each(1..30)
  race = Race.accept(Order { horses: [0, 1] }, [:win_by(:two)], parked([52, 52 - gap]))
  expect (race is not none) == (gap == 16)
}

test "a plan is refused if its winner is caught after the post" {
  order = Order { horses: [0, 1] }
  var routes = parked([52, 50])
  routes[1].offsets[305..].fill(51)
  expect Race.accept(order, [], routes) is not none
  routes[1].offsets[each(306, tick_count - 1)..].fill(52)
  expect routes[1].can_be_driven() and Race.accept(order, [], routes) is none
}

test "from tick 300, a horse may be level with the runner-up, but not ahead of it" {
  var routes = parked([52, 47, 45])
  (tick, offset) = (each(290, 299, 300, 307, tick_count - 1), each(47, 48))
  routes[2].offsets[tick] = u8(offset)
  expect holds_second_place(routes, Order { horses: [0, 1, 2] }) == (tick < 300 or offset == 47)
}

test "a plan is refused if its runner-up is passed after the post" {
  order = Order { horses: [0, 1, 2] }
  var routes = parked([52, 47, 45])
  routes[2].offsets[305..].fill(46)
  routes[2].offsets[306..].fill(47)
  expect Race.accept(order, [], routes) is not none
  routes[2].offsets[each(307, tick_count - 1)..].fill(48)
  expect routes[2].can_be_driven() and Race.accept(order, [], routes) is none
}

test "a plan is refused if it's won too late to call the win and second place" {
  order = Order { horses: [0, 1] }

  // These winners are home at ticks 306 and 307.
  expect Race.accept(order, [], parked([34, 30])) is not none
  expect Race.accept(order, [], parked([33, 30])) is none
}

test "a missing horse or an undrivable route is refused" {
  var routes = parked([50])
  expect Race.accept(Order { horses: [0, 1] }, [], routes) is none
  routes.push(Route.parked(Pose { lane: 8, offset: 45 }))
  expect Race.accept(Order { horses: [0, 1] }, [], routes) is not none
  routes[1].offsets[100] = 50
  expect Race.accept(Order { horses: [0, 1] }, [], routes) is none
}

test "a plan is refused if it lacks one of its moments" {
  order = Order { horses: [0, 1] }
  expect Race.accept(order, [:photo_finish], parked([52, 51])) is not none
  expect Race.accept(order, [:photo_finish, :breakaway(0)], parked([52, 51])) is none
}

test "a plan is refused if two carriages share a corner at one tick" {
  order = Order { horses: [0, 2, 1] }
  var routes = parked([50, 39, 45])
  routes[1] = Route.parked(Pose { lane: 3, offset: 39 })
  expect Race.accept(order, [], routes) is not none

  // It gains a cell, holds it for a tick and gives it back, so the route is still drivable.
  from = each(10, 150, tick_count - 2)
  for tick in from..from + 2 { routes[1].offsets[tick] = 40 }
  expect routes[1].can_be_driven() and Race.accept(order, [], routes) is none
}
