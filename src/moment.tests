import ./fixtures { parked }
import ./track { Offset }

const order = Order { horses: [0, 1, 2] }

fn shows(moment: Moment, offsets: [Offset]) -> Bool { moment.happens_in(parked(offsets), order) }

test "a moment reads back as it was written" {
  text =
    each("fast-start:1", "stumble:8", "breakaway:2", "duel:1,2", "late-charge:3", "photo-finish")
  expect "{Moment.read(text) else panic("not read")}" == text
}

test "a margin is read in lengths of eight cells, and only as the help spells it" {
  for at, lengths in ["0.5", "1", "1.5", "2", "2.5", "3"] {
    moment = Moment.read("win-by:{lengths}") else panic("not read")
    expect "{moment}" == "win-by:{lengths}"
      and moment is :win_by(margin)
      and margin.cells == 4 * (at + 1)
  }

  expect Moment.read("win-by{each("", ":", ":0", ":.5", ":1.0", ":0.75", ":3.5", ":-1", ":1,2")}")
    is none
}

test "a lead is from the start, halfway or the last furlong" {
  text = "leads-from:{each("start", "halfway", "furlong")}"
  expect "{Moment.read(text) else panic("not read")}" == text
  expect Moment.read("leads-from{each("", ":", ":1", ":Start", ":half", ":start,halfway")}") is none
}

expect Moment.read("duel:2,1") == Moment.read("duel:1,2")

test "a malformed moment is refused" {
  expect Moment.read(each("", "stumble", "stumble:0", "stumble:9", "stumble:1,2", "fall:1")) is none
  expect Moment.read(each("duel:1", "duel:1,1", "photo-finish:1")) is none
}

test "each moment needs its whole margin" {
  expect shows(:fast_start(1), [40, 44, 30]) and not shows(:fast_start(1), [30, 44, 41])
  expect shows(:breakaway(2), [40, 30, 56]) and not shows(:breakaway(2), [40, 30, 55])
  expect shows(:duel(0, 2), [50, 46, 51])
  expect not shows(:duel(0, 2), [50, 47, 51]) and not shows(:duel(0, 2), [50, 46, 52])
  expect shows(:photo_finish, [52, 51, 30]) and not shows(:photo_finish, [52, 50, 30])
}

test "a photo finish is judged as the winner reaches the post, and not before or after" {
  expect not shows(:photo_finish, [51, 50, 30]) and not shows(:photo_finish, [55, 54, 30])
}

test "a margin is exact as the winner reaches the post, and no horse is nearer" {
  expect shows(:win_by(:one), [52, 44, each(30, 44)])
  expect not shows(:win_by(:one), each([52, 43, 30], [52, 45, 30], [52, 44, 45], [55, 47, 30]))
}

test "a winner by a margin is strictly ahead from tick 290" {
  var routes = parked([52, 44, 30])
  tick = each(289, 290, 319)
  routes[each(1, 2)].offsets[tick] = 52
  expect Moment.win_by(:one).happens_in(routes, order) == (tick < 290)
}

test "a lead is strict from its tick to the end of the race" {
  (mark, from): (Landmark, Int) = each((:start, 40), (:halfway, 153), (:furlong, 247))
  var routes = parked([52, 51, 51])
  rival = each(1, 2)
  routes[rival].offsets[..from].fill(52)
  expect Moment.leads_from(mark).happens_in(routes, order)
  routes[rival].offsets[each(from, 300, 319)] = 52
  expect not Moment.leads_from(mark).happens_in(routes, order)
}

test "a later lead needs a rival level or ahead before it" {
  (mark, tick): (Landmark, Int) = each((:halfway, 115), (:furlong, 210))
  var routes = parked([52, 51, 51])
  expect not Moment.leads_from(mark).happens_in(routes, order)
  routes[each(1, 2)].offsets[tick] = each(52, 53)
  expect Moment.leads_from(mark).happens_in(routes, order)
}

test "a way of winning clashes with just these moments, whichever comes first" {
  offered = [
    "fast-start:1", "fast-start:2", "stumble:1", "stumble:2", "breakaway:1", "breakaway:2",
    "duel:1,2", "duel:1,3", "duel:2,3", "late-charge:1", "late-charge:2", "photo-finish",
    "win-by:0.5", "win-by:3", "leads-from:start", "leads-from:halfway", "leads-from:furlong",
  ].map(text => Moment.read(text) else panic("not read"))
  (moment, clashes): (Moment, Str) = each(
    (:win_by(:half), "photo-finish win-by:3"),
    (:leads_from(:furlong), "late-charge:2 leads-from:start leads-from:halfway"),
    (
      :leads_from(:halfway),
      "breakaway:1 duel:1,3 late-charge:2 leads-from:start leads-from:furlong",
    ),
    (
      :leads_from(:start),
      "fast-start:1 breakaway:1 duel:1,3 late-charge:2 leads-from:halfway leads-from:furlong",
    ),
  )
  won_by_2 = Order { horses: [1, 0, 2] }
  for other in offered {
    expect moment.clashes_with(other, won_by_2) == clashes.split(' ').has("{other}")
    expect other.clashes_with(moment, won_by_2) == moment.clashes_with(other, won_by_2)
  }
}

// One horse gains this many cells: the first two at ticks 262 and 263, and the last as the race is
// won.
fn with_charge(horse: Horse, cells: Int, offsets: [Offset]) -> List<Route> {
  var routes = parked(offsets)
  for step in 1..=cells {
    tick = if step <= 2 { 261 + step } else { 300 - cells + step }
    routes[horse].offsets[tick..].fill(u8(offsets[horse] + step))
  }

  routes
}

test "a late charge starts from last, and doesn't end there" {
  expect Moment.late_charge(0).happens_in(with_charge(0, 8, [20, 24, 30]), order)
  expect not Moment.late_charge(0).happens_in(with_charge(0, 8, [21, 24, 30]), order)
  expect not Moment.late_charge(2).happens_in(with_charge(2, 8, [40, 30, 20]), order)
}

test "a late charge gains a whole length, and never eases" {
  expect not Moment.late_charge(0).happens_in(with_charge(0, each(0, 7), [20, 24, 30]), order)

  var routes = with_charge(0, 12, [20, 24, 30])
  tick = each(251, 300)
  routes[0].offsets[tick] = routes[0].offsets[tick - 1] - 1
  expect not Moment.late_charge(0).happens_in(routes, order)
}

test "a late charge has gained two cells by tick 263, and no later" {
  var routes = with_charge(0, 8, [20, 24, 30])
  routes[0].offsets[263] = 21
  expect not Moment.late_charge(0).happens_in(routes, order)
}

test "a stumble loses ground for eight ticks running" {
  var routes = parked([40, 40, 40])
  for step in 1..=7 { routes[0].offsets[54 + step] = u8(40 - step) }
  expect not Moment.stumble(0).happens_in(routes, order)
  routes[0].offsets[62] = 32
  expect Moment.stumble(0).happens_in(routes, order)
}

test "a stumble loses a length on every rival, and not just on the window" {
  var routes = parked([40, 40, 40])
  for step in 1..=8 { routes[0].offsets[54 + step] = u8(40 - step) }
  routes[each(1, 2)].offsets[62] = 39
  expect not Moment.stumble(0).happens_in(routes, order)
}
