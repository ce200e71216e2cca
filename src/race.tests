import ./track { Offset, Pose }

// Each horse holds one offset for the whole race.
fn table_of(offsets: [Offset]) -> Table {
  var table = Table.new()
  for horse, offset in offsets {
    expect table.reserve(horse, [Pose { lane: 4 * horse, offset }; tick_count])
  }

  table
}

test "a plan is accepted only for the order that it finishes in" {
  table = table_of([40, 50, 30])
  expect Race.accept(Order { horses: [1, 0, 2] }, [], table) is not none
  expect Race.accept(Order { horses: [0, 1, 2] }, [], table) is none
  expect Race.accept(Order { horses: [1, 2, 0] }, [], table) is none
}

test "reaching the post on the same tick is a dead heat" {
  expect Race.accept(Order { horses: [0, 1] }, [], table_of([53, 52])) is none
  expect Race.accept(Order { horses: [0, 1] }, [], table_of([52, 51])) is not none
}

test "a missing horse or an undrivable route is refused" {
  var table = table_of([50]), jumping = [Pose { lane: 8, offset: 30 }; tick_count]
  expect Race.accept(Order { horses: [0, 1] }, [], table) is none
  jumping[100].offset = 35
  expect table.reserve(1, jumping)
  expect Race.accept(Order { horses: [0, 1] }, [], table) is none
}

test "a plan is refused if it lacks one of its moments" {
  order = Order { horses: [0, 1] }
  expect Race.accept(order, [:photo_finish], table_of([52, 51])) is not none
  expect Race.accept(order, [:photo_finish, :breakaway(0)], table_of([52, 51])) is none
}
