import random
import ./field { Order }
import ./fixtures { accepted, parked, planned }
import ./moment { Moment, Margin }
import ./picture
import ./requests { FieldSize, moments_with_any_win, shuffled_order }
import ./track { Offset }

const everything: List<Moment> = [
  :fast_start(1),
  :stumble(2),
  :breakaway(3),
  :duel(0, 4),
  :late_charge(5),
  :photo_finish,
]

fn six_horse_race(seed: Int, moments: [Moment]) -> Race {
  planned(seed, Order { horses: [5, 0, 3, 1, 4, 2] }, moments).race
}

fn says(race: Race, words: Str) -> Bool {
  captions(race).any(caption => caption.words().contains(words))
}

const names = [
  "Tin Lizzie", "Lodestone", "Clockwork", "Penny Drop", "Brass Tacks", "Dynamo", "Velvet Turf",
  "Last Token",
]

// The horses that a listener hears of, each by its name and its number.
fn mentioned(words: Str) -> List<Horse> {
  horses = List
    .filled_by(max_horses, horse => Horse(horse))
    .filter(horse => words.contains("{names[horse]} (#{horse + 1})"))
  expect words.count("#") == horses.size
  horses
}

// The claims are about calls, so this and the next test read the words themselves.
test "every wording of every call names just the call's horses, and fits on its line" {
  horse: Horse = each(0..max_horses)
  var calls: List<(Call, List<Horse>)> = [
    (:at_the_gate, []),
    (:off, []),
    (:bunched, []),
    (:takes_lead(horse), [horse]),
    (:holds_lead(horse), [horse]),
    (:flies_out(horse), [horse]),
    (:goes_clear(horse), [horse]),
    (:stumbles(horse), [horse]),
    (:charges(horse), [horse]),
    (:takes_second(horse), [horse]),
  ]
  for margin in 1..horse_length { calls.push((:wins(horse, margin, false), [horse])) }
  for margin in 1..half_length { calls.push((:wins(horse, margin, true), [horse])) }
  for margin in Margin.all { calls.push((:wins(horse, margin.cells, false), [horse])) }
  for rival in horse + 1..max_horses {
    calls.extend([
      (:neck_and_neck(horse, rival), [horse, rival]),
      (:duel(horse, rival), [horse, rival]),
    ])
  }

  for (call, horses) in calls {
    wordings = Set.of(List.filled_by(tick_count, since => Caption { call, since }.words()))
    for words in wordings {
      expect mentioned(words) == horses and words.size <= picture.columns
    }
  }
}

// Judges what's said at each tick from the horses' positions alone.
fn expect_true_words(race: Race) {
  // Those who have been called the leader, and haven't been caught since.
  var uncaught = List<Horse>()
  for tick, caption in captions(race) {
    noses = race.routes.map(route => position(route, tick))
    uncaught.retain(horse => noses.count(nose => nose >= noses[horse]) == 1)
    words = caption.words()
    if words.contains("stumbles") or words.contains("late charge") { continue }

    named = mentioned(words)
    if words.contains("still leads") { expect named == uncaught }
    if named.size == 1 { uncaught = copy named }
    for rival, nose in noses {
      expect named.has(Horse(rival)) or named.all(horse => noses[horse] > nose)
    }

    ranked = noses.sorted().reversed()
    lead = ranked[0] - ranked[1]
    if ["neck and neck", "nothing between", "duel"].any(phrase => words.contains(phrase)) {
      expect lead < 4
    }

    if words.contains("broken away") { expect lead >= 8 }
  }
}

test "each horse that's mentioned is ahead of the rest, unless it stumbles or charges" {
  expect_true_words(six_horse_race(each(0..5), everything[..each(0, 6)]))
}

fn any_race(seed: Int, size: FieldSize, count: u8) -> Race {
  var rng = random.new(seed)
  order = shuffled_order(size, edit rng)
  wanted = moments_with_any_win(order, edit rng)
  planned(seed, order, wanted.first_items(count % 14)).race
}

test "the words are true of any field, in any order" (seed: Int, size: FieldSize, count: u8) {
  expect_true_words(any_race(seed, size, count))
}

test "any words after the gate's stay for seven ticks" (seed: Int, size: FieldSize, count: u8) {
  race = any_race(seed, size, count)
  for calls_second in [false, true] {
    lines = captions(race, calls_second).map(caption => caption.words())
    for spell in lines[1..].chunks_by(words => words[..]) {
      expect spell[0] == "" or spell.size >= 7
    }
  }
}

test "every kept moment is called, and no other" {
  words = each(
    "Lodestone (#2) has the early lead",
    "Clockwork (#3) stumbles",
    "Penny Drop (#4) has broken away",
    "duel! Tin Lizzie (#1) and Brass Tacks (#5)",
    "Dynamo (#6) with a late charge",
  )
  expect says(six_horse_race(1, everything), words) and not says(six_horse_race(1, []), words)
}

test "the win is called from the moment it happens, and not before" {
  for tick, caption in captions(six_horse_race(each(0..5), [:photo_finish])) {
    expect (caption.words() == "A photo finish! Dynamo (#6) wins by a nose!") == (tick >= 300)
  }
}

// Three horses are level, apart from the first one's spell in front, from tick 40 to `last`.
fn tied_race(last: Tick) -> Race {
  var routes = parked([40, 40, 40])
  for horse, edit route in routes {
    for tick in 200..tick_count { route.offsets[tick] = u8(40 - min(tick - 200, 3 * horse)) }
  }

  routes[0].offsets[40..last + 1].fill(41)
  routes[0].offsets[41..last].fill(42)
  accepted(Order { horses: [0, 1, 2] }, [], routes)
}

test "a tie has no leader, and a caption goes as soon as its leader is caught" {
  calls = captions(tied_race(47)).map(caption => caption.call)
  expect calls[40] == :bunched and calls[48] == :bunched
  expect calls[41..48].all(call => call == :takes_lead(0))
}

test "a lead that would be called for six ticks or fewer isn't called at all" {
  calls = captions(tied_race(each(43..47))).map(caption => caption.call)
  expect calls[15..200].all(call => call == :bunched)
}

test "a horse that was passed and has come back takes the lead, and doesn't still have it" {
  order = Order { horses: [3, 4, 2, 6, 0, 1, 5] }
  shown = captions(planned(177, order, [:breakaway(2)]).race)
  expect shown[218].call == :neck_and_neck(2, 4)
  expect shown[218..].first_where(caption => mentioned(caption.words()) == [3])?.call
    == :takes_lead(3)
}

// A horse is eight cells long, and no race is won by that much unasked.
test "the winning margin is called as it is, to the quarter of a length below" {
  (margin, words) = each(
    (1, "a nose"),
    (2, "a neck"),
    (3, "a neck"),
    (4, "half a length"),
    (5, "half a length"),
    (6, "three-quarters of a length"),
    (7, "three-quarters of a length"),
  )
  race = accepted(Order { horses: [1, 0] }, [], parked([52 - margin, 52]))
  expect captions(race)[300].words().ends_with("Lodestone (#2) wins by {words}!")
}

test "a margin that was asked for is called in lengths" {
  (margin, words): (Margin, Str) = each(
    (:half, "half a length"),
    (:one, "a length"),
    (:one_and_a_half, "a length and a half"),
    (:two, "two lengths"),
    (:two_and_a_half, "two and a half lengths"),
    (:three, "three lengths"),
  )
  for tick, caption in captions(six_horse_race(1, [:win_by(margin)])) {
    expect (caption.words() == "Dynamo (#6) wins by {words}!") == (tick >= 300)
  }
}

test "a winner that was asked to lead holds on, if it wins by under half a length" {
  (margin, words) = each(
    (1, "A photo finish! Lodestone (#2) holds on by a nose!"),
    (2, "Lodestone (#2) holds on by a neck!"),
    (3, "Lodestone (#2) holds on by a neck!"),
    (4, "Lodestone (#2) wins by half a length!"),
    (7, "Lodestone (#2) wins by three-quarters of a length!"),
  )
  race = accepted(Order { horses: [1, 0] }, [:leads_from(:start)], parked([52 - margin, 52]))
  expect captions(race)[300].words() == words
}

// After each of these ticks, horse 0's lead over horse 1 changes by a cell a tick to the next one.
fn calls_with_leads(moment: Moment, first_lead: Int, leads: [(Tick, Int)]) -> List<Call> {
  var routes = parked([40, 40]), lead = first_lead
  for tick in 0..tick_count {
    if leads.last_where(change => change.0 < tick) is some((_, next)) {
      lead += (next - lead).sign()
    }

    routes[0].offsets[tick] = u8(40 + lead)
  }

  race = accepted(Order { horses: [0, 1] }, [moment], routes)
  captions(race).map(caption => caption.call)
}

test "a duel is only called until one of the two is half a length up" {
  calls = calls_with_leads(:duel(0, 1), 3, [(180, 1), (210, 7)])
  expect calls[195..213].all(call => call == :duel(0, 1)) and calls[213] == :holds_lead(0)
}

test "a breakaway is only called while the horse is still a length clear" {
  calls = calls_with_leads(:breakaway(0), 16, [(163, 3)])
  expect calls[153..172].all(call => call == :goes_clear(0)) and calls[172] == :holds_lead(0)
}

test "second place takes over from the win, and changes no call before it" (
  seed: Int,
  size: FieldSize,
  count: u8,
) {
  race = any_race(seed, size, count)
  second = race.order.horses[1]
  since = max(307, race.routes[second].arrival())
  (plain, placed) = (captions(race), captions(race, calls_second: true))
  expect placed[..since] == plain[..since]
  expect placed[since..].all(caption => caption == Caption { call: :takes_second(second), since })
}

fn Route.arrival(self) -> Int {
  List.filled_by(tick_count, tick => position(self, tick)).count(nose => nose < 949)
}

test "second place waits for the runner-up, and for the win to be read, and no longer" {
  (offsets, moments, win, second): (List<Offset>, List<Moment>, Int, Int) = each(
    ([52, 51], [:photo_finish], 300, 307),
    ([52, 32], [:win_by(:two_and_a_half)], 300, 307),
    ([52, 28], [:win_by(:three)], 300, 308),
    ([63, 60], [], 297, 304),
    ([34, 27], [], 306, 313),
  )
  race = accepted(Order { horses: [0, 1] }, moments, parked(offsets))
  expect calls_made(race, calls_second: true).last_items(2).map(caption => caption.since)
    == [win, second]
}

test "second place stays when another horse draws level after the post" {
  var routes = parked([52, 47, 44])
  for tick in 305..tick_count { routes[2].offsets[tick] = u8(min(44 + tick - 304, 47)) }
  race = accepted(Order { horses: [0, 1, 2] }, [], routes)
  expect position(race.routes[2], 308) == position(race.routes[1], 308)
  expect captions(race, calls_second: true)[307..]
    .all(caption => caption.words() == "Lodestone (#2) takes second place.")
}
