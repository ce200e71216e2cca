// The dramatic moments that an operator can ask for, and what it takes for each to have happened.
import ./field { Order, number }
import ./track { Horse, Route, Tick, horse_length, position, winning_tick }

pub type Drama =
  | fast_start(Horse)
  | stumble(Horse)
  | breakaway(Horse)
  | duel(Horse, Horse)
  | late_charge(Horse)
  | photo_finish

// The stretches over which the field holds one running order.
pub table Stage | from: Tick | to: Tick {
  opening       | 40         | 50
  settling      | 112        | 115
  halfway       | 153        | 163
  back_straight | 195        | 210
  last_furlong  | 247        | 250
}

pub const half_length = horse_length / 2
pub const breakaway_margin = 2 * horse_length
pub const stumble_ticks = 8

// The last tick before a horse's stumble. Each has its own, so that several don't trip together.
pub fn stumble_start(horse: Horse) -> Tick { 54 + 7 * horse }

pub fn Drama.horses(self) -> List<Horse> {
  match self {
    :fast_start(horse) | :stumble(horse) | :breakaway(horse) | :late_charge(horse) => [horse]
    :duel(horse, rival) => [horse, rival]
    :photo_finish => []
  }
}

pub fn Drama.fits_field(self, order: Order) -> Bool {
  @horses().all(horse => horse < order.horses.size)
}

// Whether a race with these routes shows the moment, given that it finishes in this order.
pub fn Drama.happens_in(self, routes: [Route], order: Order) -> Bool {
  match self {
    :fast_start(horse) => throughout(:opening, tick => lead(routes, [horse], tick, half_length))
    :stumble(horse) => stumbles(routes, horse)
    :breakaway(horse) => throughout(:halfway, tick => lead(routes, [horse], tick, breakaway_margin))
    :duel(horse, rival) => throughout(:back_straight, tick => {
      gap(routes, horse, rival, tick).abs() <= 1 and lead(routes, [horse, rival], tick, half_length)
    })
    :late_charge(horse) => {
      rivals = order.horses.filter(rival => rival != horse)
      order.horses.last() != horse
        and throughout(:last_furlong, tick => lead(routes, rivals, tick, half_length))
    }
    :photo_finish => track.reaches_post(routes[order.winner()], winning_tick)
      and gap(routes, order.winner(), order.runner_up(), winning_tick) == 1
  }
}

// It slows for the whole of its stumble, and loses a length on every rival.
fn stumbles(routes: [Route], horse: Horse) -> Bool {
  (start, end) = (stumble_start(horse), stumble_start(horse) + stumble_ticks)
  (every tick in start + 1..end + 1 { track.speed(routes[horse], tick) < track.pace })
    and every rival in 0..routes.size {
      rival == horse
        or gap(routes, horse, rival, start) - gap(routes, horse, rival, end) >= horse_length
    }
}

fn throughout(stage: Stage, holds: fn(Tick) -> Bool) -> Bool {
  for tick in stage.from..=stage.to {
    if not holds(tick) { return false }
  }

  true
}

// Whether all of these horses are ahead of all the others by at least the margin.
fn lead(routes: [Route], horses: [Horse], tick: Tick, margin: Int) -> Bool {
  every rival in 0..routes.size {
    horses.has(Horse(rival)) or horses.all(horse => gap(routes, horse, rival, tick) >= margin)
  }
}

fn gap(routes: [Route], horse: Horse, rival: Horse, tick: Tick) -> Int {
  position(routes[horse], tick) - position(routes[rival], tick)
}

// Whether no race that finishes in this order can show the moment.
pub fn Drama.contradicts(self, order: Order) -> Bool {
  self is :late_charge(horse) and order.horses.last() == horse
}

// Whether no race can show both, since they need different horses in the same place.
pub fn Drama.clashes_with(self, other: Drama) -> Bool {
  match self {
    :stumble(_) | :photo_finish => false
    :fast_start(_) | :breakaway(_) | :duel(_, _) | :late_charge(_) =>
      @kind() == other.kind() and self != other
  }
}

fn Drama.kind(self) -> Str {
  match self {
    :fast_start(_) => "fast-start"
    :stumble(_) => "stumble"
    :breakaway(_) => "breakaway"
    :duel(_, _) => "duel"
    :late_charge(_) => "late-charge"
    :photo_finish => "photo-finish"
  }
}

pub Drama is Shown {
  fn text(self) -> Text {
    numbers = @horses().map(horse => "{number(horse)}")
    if numbers.is_empty() { @kind() } else { "{@kind()}:{numbers.join(",")}" }
  }
}

pub Drama is FromText {
  misfit = "must be fast-start:N, stumble:N, breakaway:N, duel:N,M, late-charge:N or photo-finish"

  fn read(text: Str) -> Drama? {
    if text == "photo-finish" { return :photo_finish }

    (kind, numbers) = text.cut(':')
    match try field.parse_horses(try numbers) {
      [horse] if kind == "fast-start" => :fast_start(horse)
      [horse] if kind == "stumble" => :stumble(horse)
      [horse] if kind == "breakaway" => :breakaway(horse)
      [horse] if kind == "late-charge" => :late_charge(horse)
      [a, b] if kind == "duel" and a != b => :duel(min(a, b), max(a, b))
      else => none
    }
  }
}
