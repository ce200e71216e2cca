// The words for each call.
part of commentary

pub fn Caption.words(self) -> Text {
  is_late = @since > Stage.last_furlong.to
  match @call {
    :at_the_gate => "They're under starter's orders..."
    :off => "And they're off!"
    :takes_lead(horse) if is_late => "{name(horse)} hits the front!"
    :takes_lead(horse) =>
      "{name(horse)} {@one_of(["takes the lead", "shows in front", "goes on"])}."
    :holds_lead(horse) if is_late => "It's {name(horse)} in front, with the post to come!"
    :holds_lead(horse) =>
      "{name(horse)} {@one_of(["still leads", "sets the pace", "shows the way"])}."
    :neck_and_neck(a, b) => "{name(a)} and {name(b)} are neck and neck!"
    :bunched => "There's nothing between them up front!"
    :flies_out(horse) => "A flying start, and {name(horse)} has the early lead!"
    :stumbles(horse) => "Oh! {name(horse)} stumbles!"
    :goes_clear(horse) => "{name(horse)} has broken away from the field!"
    :duel(a, b) => "What a duel! {name(a)} and {name(b)} fight it out!"
    :charges(horse) => "From dead last, here comes {name(horse)} with a late charge!"
    :wins(horse, margin, holds_on) => {
      win = "{name(horse)} {if holds_on { "holds on" } else { "wins" }} by {distance(margin)}!"
      if margin == 1 { "A photo finish! {win}" } else { win }
    }
    :takes_second(horse) => "{name(horse)} takes second place."
    :silence => ""
  }
}

// A race is only won by a length or more if that's a `Margin` that was asked for.
table distance(cells: Int) -> Str {
  1     => "a nose"
  2..=3 => "a neck"
  4..=5 => "half a length"
  6..=7 => "three-quarters of a length"
  8     => "a length"
  12    => "a length and a half"
  16    => "two lengths"
  20    => "two and a half lengths"
  24    => "three lengths"
  else  => panic("no race is won by that margin")
}

// Varies the wording, without changing it while the caption is on screen.
fn Caption.one_of(self, phrases: [Str]) -> Text { phrases[@since / max_ticks % phrases.size] }
