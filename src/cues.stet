// What the dramatic moments ask of each leg. A script sees only its own leg's cues, so a leg whose
// cues and start are unchanged comes out the same, and needn't be routed again.
import ./moment { Moment, Landmark, Margin, Stage, breakaway_margin, half_length }
import ./path { Leg }
import ./track { Horse, Offset, Tick, max_offset, min_offset, tick_count }

// There's a leg that ends with each stage, and then the run-in.
pub const leg_count = 6
pub type LegNumber = Int where 0 <= it < leg_count

pub fn leg(number: LegNumber) -> Leg {
  Leg {
    from: if number == 0 { 0 } else { Stage.all[number - 1].to },
    to: Stage.all.get(number)?.to else tick_count - 1,
  }
}

// Some horses, with a bit for each.
pub type Horses = u8

pub inline fn includes(horses: Horses, horse: Horse) -> Bool { (horses >> horse) & 1 == 1 }

// How the race is won. Unless more is asked for, it's by less than a length.
pub type Finish = close | photo | by_margin(Margin)

pub data Cues {
  // Those who star in this leg's stage, and in the next one's.
  stars: Horses = 0,
  next_stars: Horses = 0,
  stumblers: Horses = 0,
  charger: Horse? = none,
  // Only the run-in is told, except that a margin also decides where a charger waits before it.
  finish: Finish = :close,
  // The winner is in front from this tick to the end of the leg.
  leads_from: Tick? = none,
  // It ends the leg level with a rival, or behind it.
  is_headed: Bool = false,
  // It has to stay in front through a stumble, so it needs a length to spare.
  needs_cushion: Bool = false,
}

pub type CueSheet = [Cues; leg_count]

// No two of the moments may clash.
pub fn sheet(moments: [Moment], winner: Horse) -> CueSheet {
  var legs = [Cues {}; leg_count]
  for moment in moments {
    match moment {
      :fast_start(horse) => cast(edit legs, :opening, horse)
      :stumble(horse) => legs[Int(Stage.settling)].stumblers |= u8(1) << horse
      :breakaway(horse) => cast(edit legs, :halfway, horse)
      :duel(horse, rival) => {
        cast(edit legs, :back_straight, horse)
        cast(edit legs, :back_straight, rival)
      }
      :late_charge(horse) => {
        cast(edit legs, :last_furlong, horse)
        legs[leg_count - 1].charger = horse
      }
      :photo_finish => legs[leg_count - 1].finish = :photo
      :win_by(margin) => for edit cued in legs[Int(Stage.last_furlong)..] {
        cued.finish = :by_margin(margin)
      }
      :leads_from(mark) => cue_lead(edit legs, mark, will_stumble: moments.has(:stumble(winner)))
    }
  }

  legs
}

fn cue_lead(edit legs: CueSheet, mark: Landmark, will_stumble: Bool) {
  for number, edit cued in legs {
    Leg { from, to } = leg(number)
    cued.is_headed = mark.headed_at == to
    if mark.tick <= to {
      cued.leads_from = max(mark.tick, from)
      cued.needs_cushion = will_stumble and number <= Int(Stage.settling)
    }
  }
}

fn cast(edit legs: CueSheet, stage: Stage, horse: Horse) {
  legs[Int(stage)].stars |= u8(1) << horse
  if stage is not :opening { legs[Int(stage) - 1].next_stars |= u8(1) << horse }
}

// The offsets that a horse has to keep to, including both ends.
pub data Band { low: Offset = min_offset, high: Offset = max_offset }

pub const duel_band = Band { low: 54, high: 55 }

// A motor gains or loses at most a cell a tick, so each band has to be in reach of those before it.
pub fn band(stage: Stage, stars: Horses, horse: Horse) -> Band {
  if stars == 0 { return Band {} }

  (starring, supporting) = match stage {
    :opening => (Band { low: 52 }, Band { high: 52 - half_length })
    :settling => (Band {}, Band {})
    :halfway => (Band { low: 60 }, Band { high: 60 - breakaway_margin })
    :back_straight => (duel_band, Band { high: duel_band.low - half_length })
    :last_furlong => (Band { high: 24 }, Band { low: 24 + half_length })
  }

  if includes(stars, horse) { starring } else { supporting }
}
