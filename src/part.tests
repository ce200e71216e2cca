test "heading for an offset rounds as a division does, over any distance and time" {
  leg = Leg { from: 100, to: 100 + max_leg_ticks - 1 }
  start = each(10, 63)
  var part = Part {}
  for offset in 10..64 {
    for ticks in 3..max_leg_ticks {
      part.begin(leg, Pose { lane: 0, offset: start })
      part.head_for(offset, leg.from, leg.from + ticks)
      for step, wished in part.wish {
        expect wished == start + (offset - start) * min(step, ticks) / ticks
      }
    }
  }
}
