const offered: List<Drama> = [
  :fast_start(7),
  :stumble(0),
  :stumble(5),
  :breakaway(2),
  :duel(1, 6),
  :late_charge(1),
  :photo_finish,
  :win_by(:two),
  :stumble(3),
  :leads_from(:start),
  :leads_from(:halfway),
  :leads_from(:furlong),
]

test "a search doesn't depend on those before it" (seed: Int, requests: [[Bool; 12]; 4]) {
  order = Order { horses: [3, 1, 4, 0, 5, 2, 7, 6] }
  var used = Search.new(seed, order, 2)
  for wants in requests {
    var dramas = List<Drama>(), fresh = Search.new(seed, order, 2)
    for at, drama in offered {
      if wants[at] and not dramas.any(earlier => earlier.clashes_with(drama, order)) {
        dramas.push(drama)
      }
    }

    expect used.routes(dramas) == fresh.routes(dramas)
  }
}
