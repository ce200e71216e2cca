import ./track { Offset, Pose }

const order = Order { horses: [0, 1, 2] }

fn steady(offsets: [Offset]) -> List<Route> {
  offsets.map(offset => Route.parked(Pose { lane: 0, offset }))
}

fn shows(drama: Drama, offsets: [Offset]) -> Bool { drama.happens_in(steady(offsets), order) }

test "a moment reads back as it was written" {
  text =
    each("fast-start:1", "stumble:8", "breakaway:2", "duel:1,2", "late-charge:3", "photo-finish")
  expect "{Drama.read(text) else panic("not read")}" == text
}

test "a margin is read in lengths of eight cells, and only as the help spells it" {
  for at, lengths in ["0.5", "1", "1.5", "2", "2.5", "3"] {
    drama = Drama.read("win-by:{lengths}") else panic("not read")
    expect "{drama}" == "win-by:{lengths}"
      and drama is :win_by(margin)
      and margin.cells == 4 * (at + 1)
  }

  expect Drama.read("win-by{each("", ":", ":0", ":.5", ":1.0", ":0.75", ":3.5", ":-1", ":1,2")}")
    is none
}

expect Drama.read("duel:2,1") == Drama.read("duel:1,2")

test "a malformed moment is refused" {
  expect Drama.read(each("", "stumble", "stumble:0", "stumble:9", "stumble:1,2", "fall:1")) is none
  expect Drama.read(each("duel:1", "duel:1,1", "photo-finish:1")) is none
}

test "each moment needs its whole margin" {
  expect shows(:fast_start(1), [40, 44, 30]) and not shows(:fast_start(1), [30, 44, 41])
  expect shows(:breakaway(2), [40, 30, 56]) and not shows(:breakaway(2), [40, 30, 55])
  expect shows(:duel(0, 2), [50, 46, 51])
  expect not shows(:duel(0, 2), [50, 47, 51]) and not shows(:duel(0, 2), [50, 46, 52])
  expect shows(:photo_finish, [52, 51, 30]) and not shows(:photo_finish, [52, 50, 30])
}

test "a photo finish is judged as the winner reaches the post, and not before or after" {
  expect not shows(:photo_finish, [51, 50, 30]) and not shows(:photo_finish, [55, 54, 30])
}

test "a margin is exact as the winner reaches the post, and no horse is nearer" {
  expect shows(:win_by(:one), [52, 44, each(30, 44)])
  expect not shows(:win_by(:one), each([52, 43, 30], [52, 45, 30], [52, 44, 45], [55, 47, 30]))
}

test "a winner by a margin is strictly ahead from tick 290" {
  var routes = steady([52, 44, 30])
  tick = each(289, 290, 319)
  routes[each(1, 2)].offsets[tick] = 52
  expect Drama.win_by(:one).happens_in(routes, order) == (tick < 290)
}

// One horse gains this many cells, and has gained the last of them as the race is won.
fn with_charge(horse: Horse, cells: Int, offsets: [Offset]) -> List<Route> {
  var routes = steady(offsets)
  for step in 1..=cells { routes[horse].offsets[300 - cells + step] += u8(step) }
  routes
}

test "a late charge starts from last, and doesn't end there" {
  expect Drama.late_charge(0).happens_in(with_charge(0, 8, [20, 24, 30]), order)
  expect not Drama.late_charge(0).happens_in(with_charge(0, 8, [21, 24, 30]), order)
  expect not Drama.late_charge(2).happens_in(with_charge(2, 8, [40, 30, 20]), order)
}

test "a late charge gains a whole length, and never eases" {
  expect not Drama.late_charge(0).happens_in(with_charge(0, each(0, 7), [20, 24, 30]), order)

  var routes = with_charge(0, 12, [20, 24, 30])
  tick = each(251, 300)
  routes[0].offsets[tick] = routes[0].offsets[tick - 1] - 1
  expect not Drama.late_charge(0).happens_in(routes, order)
}

test "a stumble loses ground for eight ticks running" {
  var routes = steady([40, 40, 40])
  for step in 1..=7 { routes[0].offsets[54 + step] = u8(40 - step) }
  expect not Drama.stumble(0).happens_in(routes, order)
  routes[0].offsets[62] = 32
  expect Drama.stumble(0).happens_in(routes, order)
}

test "a stumble loses a length on every rival, and not just on the window" {
  var routes = steady([40, 40, 40])
  for step in 1..=8 { routes[0].offsets[54 + step] = u8(40 - step) }
  routes[each(1, 2)].offsets[62] = 39
  expect not Drama.stumble(0).happens_in(routes, order)
}
