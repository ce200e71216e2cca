const offered: List<Moment> = [
  :fast_start(7),
  :stumble(0),
  :stumble(5),
  :breakaway(2),
  :duel(1, 6),
  :late_charge(1),
  :photo_finish,
  :win_by(:two),
  :stumble(3),
  :leads_from(:start),
  :leads_from(:halfway),
  :leads_from(:furlong),
]

test "a search doesn't depend on those before it" (seed: Int, requests: [[Bool; 12]; 4]) {
  order = Order { horses: [3, 1, 4, 0, 5, 2, 7, 6] }
  var used = Search.new(seed, order, 2)
  for wants in requests {
    var moments = List<Moment>(), fresh = Search.new(seed, order, 2)
    for at, moment in offered {
      if wants[at] and not moments.any(earlier => earlier.clashes_with(moment, order)) {
        moments.push(moment)
      }
    }

    expect used.routes(moments) == fresh.routes(moments)
  }
}
