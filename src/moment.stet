// The dramatic moments that an operator can ask for, and what it takes for each to have happened.
import ./field { Order, number }
import ./track {
  Horse, Route, Tick, ahead_by, horse_length, is_clear, position, tick_count, winning_tick,
}

// This hides the prelude's Moment, which is a time on the clock.
pub type Moment =
  | fast_start(Horse)
  | stumble(Horse)
  | breakaway(Horse)
  | duel(Horse, Horse)
  | late_charge(Horse)
  | photo_finish
  | win_by(Margin)
  | leads_from(Landmark)

// The winning margins that can be asked for.
pub table Margin | lengths: Str | cells: Int {
  half           | "0.5"        | 4
  one            | "1"          | 8
  one_and_a_half | "1.5"        | 12
  two            | "2"          | 16
  two_and_a_half | "2.5"        | 20
  three          | "3"          | 24
}

// A winner with a margin to win by is in front from this tick on.
pub const drawing_clear_tick = 290

// Where the winner can lead from, and an earlier tick at which a rival has to be level or ahead.
pub table Landmark | tick: Tick | headed_at: Tick? {
  start            | 40         | none
  halfway          | 153        | 115
  furlong          | 247        | 210
}

// The stretches over which the field holds one running order.
pub table Stage | from: Tick | to: Tick {
  opening       | 40         | 50
  settling      | 112        | 115
  halfway       | 153        | 163
  back_straight | 195        | 210
  last_furlong  | 247        | 250
}

pub const half_length = horse_length / 2
pub const breakaway_margin = 2 * horse_length
pub const stumble_ticks = 8

// The last tick before a horse's stumble. Each has its own, so that several don't trip together.
pub fn stumble_start(horse: Horse) -> Tick { 54 + 7 * horse }

pub fn Moment.horses(self) -> List<Horse> {
  match self {
    :fast_start(horse) | :stumble(horse) | :breakaway(horse) | :late_charge(horse) => [horse]
    :duel(horse, rival) => [horse, rival]
    :photo_finish | :win_by(_) | :leads_from(_) => []
  }
}

pub fn Moment.fits_field(self, order: Order) -> Bool {
  @horses().all(horse => horse < order.horses.size)
}

// What a spectator sees of each moment, in a race that finishes in this order.
pub spec fn is_seen(moment: Moment, routes: [Route], order: Order) -> Bool {
  moment.horses().all(horse => horse < routes.size)
    and routes.size == order.horses.size
    and match moment {
      :fast_start(horse) => every tick in Stage.opening.from..Stage.opening.to + 1 {
        is_clear(routes, horse, half_length, tick)
      }
      :stumble(horse) => {
        start = stumble_start(horse)
        (every tick in start + 1..start + stumble_ticks + 1 {
          track.speed(routes[horse], tick) < track.pace
        })
          and every rival in 0..routes.size {
            rival == horse
              or ahead_by(routes, rival, horse, start + stumble_ticks)
                >= ahead_by(routes, rival, horse, start) + horse_length
          }
      }
      :breakaway(horse) => every tick in Stage.halfway.from..Stage.halfway.to + 1 {
        is_clear(routes, horse, 2 * horse_length, tick)
      }
      :duel(a, b) => every tick in Stage.back_straight.from..Stage.back_straight.to + 1 {
        ahead_by(routes, a, b, tick).abs() <= 1 and every rival in 0..routes.size {
          rival == a
            or rival == b
            or min(ahead_by(routes, a, rival, tick), ahead_by(routes, b, rival, tick))
              >= half_length
        }
      }
      :late_charge(horse) => horse != order.horses[order.horses.size - 1]
        and (every tick in Stage.last_furlong.from..Stage.last_furlong.to + 1 {
          every rival in 0..routes.size {
            rival == horse or ahead_by(routes, rival, horse, tick) >= half_length
          }
        })
        and (every tick in Stage.last_furlong.to + 1..winning_tick + 1 {
          track.speed(routes[horse], tick) >= track.pace
        })
        and position(routes[horse], 263) - position(routes[horse], 250) >= track.pace * 13 + 2
        and position(routes[horse], winning_tick) - position(routes[horse], Stage.last_furlong.to)
          >= track.pace * (winning_tick - Stage.last_furlong.to) + horse_length
      :photo_finish => track.reaches_post(routes[order.horses[0]], winning_tick)
        and ahead_by(routes, order.horses[0], order.horses[1], winning_tick) == 1
      :win_by(margin) => track.reaches_post(routes[order.horses[0]], winning_tick)
        and ahead_by(routes, order.horses[0], order.horses[1], winning_tick) == margin.cells
        and is_clear(routes, order.horses[0], margin.cells, winning_tick)
        and every tick in 290..tick_count { is_clear(routes, order.horses[0], 1, tick) }
      :leads_from(mark) => (every tick in mark.tick..tick_count {
        is_clear(routes, order.horses[0], 1, tick)
      })
        and if mark.headed_at is some(tick) {
          not is_clear(routes, order.horses[0], 1, tick)
        } else {
          true
        }
    }
}

// The planner's check of the same.
pub fn Moment.happens_in(self, routes: [Route], order: Order) -> Bool {
  claim if routes.size == order.horses.size and @fits_field(order) {
    result == is_seen(self, routes, order)
  }

  match self {
    :fast_start(horse) => every rival in 0..routes.size {
      rival == horse or stays_ahead(routes, horse, rival, half_length, :opening)
    }
    :stumble(horse) => stumbles(routes, horse)
    :breakaway(horse) => every rival in 0..routes.size {
      rival == horse or stays_ahead(routes, horse, rival, breakaway_margin, :halfway)
    }
    :duel(a, b) => every rival in 0..routes.size {
      margin = if rival == a or rival == b { -1 } else { half_length }
      stays_ahead(routes, a, rival, margin, :back_straight)
        and stays_ahead(routes, b, rival, margin, :back_straight)
    }
    :late_charge(horse) => order.horses.last() != horse
      and charges(routes[horse])
      and every rival in 0..routes.size {
        rival == horse or stays_ahead(routes, rival, horse, half_length, :last_furlong)
      }
    :photo_finish => track.reaches_post(routes[order.winner()], winning_tick)
      and gap(routes, order.winner(), order.runner_up(), winning_tick) == 1
    :win_by(margin) => track.reaches_post(routes[order.winner()], winning_tick)
      and gap(routes, order.winner(), order.runner_up(), winning_tick) == margin.cells
      and stays_in_front(routes, order.winner(), drawing_clear_tick)
      and every rival in 0..routes.size {
        rival == order.winner() or gap(routes, order.winner(), rival, winning_tick) >= margin.cells
      }
    :leads_from(mark) => stays_in_front(routes, order.winner(), mark.tick)
      and if mark.headed_at is some(tick) { is_headed(routes, order.winner(), tick) } else { true }
  }
}

// Whether a horse is strictly ahead of all the rest, from a tick to the end of the race.
fn stays_in_front(routes: [Route], horse: Horse, from: Tick) -> Bool {
  require horse < routes.size
  claim result == every tick in from..tick_count { is_clear(routes, horse, 1, tick) }

  every rival in 0..routes.size {
    rival == horse or every tick in from..tick_count { gap(routes, horse, rival, tick) > 0 }
  }
}

// Whether some rival is level with a horse, or ahead of it.
fn is_headed(routes: [Route], horse: Horse, tick: Tick) -> Bool {
  require horse < routes.size
  claim result == not is_clear(routes, horse, 1, tick)

  any rival in 0..routes.size { rival != horse and gap(routes, rival, horse, tick) >= 0 }
}

// It slows for the whole of its stumble, and loses a length on every rival.
fn stumbles(routes: [Route], horse: Horse) -> Bool {
  (start, end) = (stumble_start(horse), stumble_start(horse) + stumble_ticks)
  (every tick in start + 1..end + 1 { track.speed(routes[horse], tick) < track.pace })
    and every rival in 0..routes.size {
      rival == horse
        or gap(routes, horse, rival, start) - gap(routes, horse, rival, end) >= horse_length
    }
}

// The last tick at which a charge's call is sure to be on screen. That rests on `min_ticks` in
// commentary.stet, where a claim ties the two together.
pub const charge_call_end = 263

// It never eases in the run-in. It gains 2 cells on the window while it's being called, and a
// length before the race is won.
pub fn charges(route: Route) -> Bool {
  start = Stage.last_furlong.to
  (every tick in start + 1..winning_tick + 1 { route.offsets[tick] >= route.offsets[tick - 1] })
    and route.offsets[charge_call_end] >= route.offsets[start] + 2
    and route.offsets[winning_tick] >= route.offsets[start] + horse_length
}

// Whether one horse is ahead of another by at least the margin, all through a stage.
fn stays_ahead(routes: [Route], horse: Horse, rival: Horse, margin: Int, stage: Stage) -> Bool {
  require horse < routes.size, rival < routes.size
  claim result
    == every tick in stage.from..stage.to + 1 { ahead_by(routes, horse, rival, tick) >= margin }

  every tick in stage.from..stage.to + 1 { gap(routes, horse, rival, tick) >= margin }
}

fn gap(routes: [Route], horse: Horse, rival: Horse, tick: Tick) -> Int {
  position(routes[horse], tick) - position(routes[rival], tick)
}

// Whether no race that finishes in this order can show the moment.
pub fn Moment.contradicts(self, order: Order) -> Bool {
  self is :late_charge(horse) and order.horses.last() == horse
}

// Whether no race that finishes in this order can show both.
pub fn Moment.clashes_with(self, other: Moment, order: Order) -> Bool {
  if @kind() == other.kind() { return self != other and self is not :stumble(_) }

  @rules_out(other, order.winner()) or other.rules_out(self, order.winner())
}

// Whether this says how the race is won, in a way that leaves no room for a moment of another kind.
fn Moment.rules_out(self, other: Moment, winner: Horse) -> Bool {
  match (self, other) {
    (:win_by(_), :photo_finish) => true
    (:leads_from(_), :late_charge(horse)) => horse == winner
    (:leads_from(:start | :halfway), :breakaway(horse)) => horse != winner
    (:leads_from(:start | :halfway), :duel(a, b)) => a != winner and b != winner
    (:leads_from(:start), :fast_start(horse)) => horse != winner
    else => false
  }
}

// No moment is refused that could have happened. A duel's horses are read in order.
pub proof fn objections_are_true(moment: Moment, other: Moment, routes: [Route], order: Order) {
  require [moment, other].all(either => if either is :duel(a, b) { a < b } else { true })
  claim if moment.contradicts(order) { not is_seen(moment, routes, order) }
  claim if moment.clashes_with(other, order) {
    not (is_seen(moment, routes, order) and is_seen(other, routes, order))
  }
}

fn Moment.kind(self) -> Str {
  match self {
    :fast_start(_) => "fast-start"
    :stumble(_) => "stumble"
    :breakaway(_) => "breakaway"
    :duel(_, _) => "duel"
    :late_charge(_) => "late-charge"
    :photo_finish => "photo-finish"
    :win_by(_) => "win-by"
    :leads_from(_) => "leads-from"
  }
}

pub Moment is Shown {
  fn text(self) -> Text {
    if self is :win_by(margin) { return "{@kind()}:{margin.lengths}" }
    if self is :leads_from(mark) { return "{@kind()}:{mark.name}" }

    numbers = @horses().map(horse => "{number(horse)}")
    if numbers.is_empty() { @kind() } else { "{@kind()}:{numbers.join(",")}" }
  }
}

pub Moment is FromText {
  misfit = "must be fast-start:N, stumble:N, breakaway:N, duel:N,M, late-charge:N, photo-finish, win-by:0.5|1|1.5|2|2.5|3 or leads-from:start|halfway|furlong"

  fn read(text: Str) -> Moment? {
    // A duel has just one form, so it can't be taken to clash with itself.
    claim if result is some(moment) and moment is :duel(a, b) { a < b }

    if text == "photo-finish" { return :photo_finish }

    (kind, some(detail)) = text.cut(':') else return none
    if kind == "leads-from" { return :leads_from(try Landmark.from_name(detail)) }
    if kind == "win-by" {
      return :win_by(try Margin.all.first_where(margin => margin.lengths == detail))
    }

    match try field.parse_horses(detail) {
      [horse] if kind == "fast-start" => :fast_start(horse)
      [horse] if kind == "stumble" => :stumble(horse)
      [horse] if kind == "breakaway" => :breakaway(horse)
      [horse] if kind == "late-charge" => :late_charge(horse)
      [a, b] if kind == "duel" and a != b => :duel(min(a, b), max(a, b))
      else => none
    }
  }
}
