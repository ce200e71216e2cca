// The horses, and the order that the operator wants them to finish in.
import ./track { Horse, max_horses }

const names: [Str; max_horses] = [
  "Tin Lizzie", "Lodestone", "Clockwork", "Penny Drop", "Brass Tacks", "Dynamo", "Velvet Turf",
  "Last Token",
]

pub fn number(horse: Horse) -> Int { horse + 1 }
pub fn name(horse: Horse) -> Text { "{names[horse]} (#{number(horse)})" }

// Every horse in the race, from the winner to the last home.
pub data Order { horses: List<Horse> } where is_whole_field(horses)

fn is_whole_field(horses: [Horse]) -> Bool {
  2 <= horses.size <= max_horses and every place in 0..horses.size {
    horses[place] < horses.size and not horses[..place].has(horses[place])
  }
}

pub proof fn has_every_horse(order: Order) {
  claim every horse in 0..order.horses.size { order.horses.any(listed => listed == horse) }

  pigeonhole_in_range(order.horses, horse => horse, 0, order.horses.size)
}

pub fn Order.winner(self) -> Horse { @horses[0] }
pub fn Order.runner_up(self) -> Horse { @horses[1] }

// The winner's place is 0.
pub fn Order.place_of(self, horse: Horse) -> Int {
  @horses.find(horse) else panic("an order lists every horse in the race")
}

pub Order is Shown {
  fn text(self) -> Text { @horses.map(horse => "{number(horse)}").join(",") }
}

pub Order is FromText {
  misfit = "must list horses 1 to N once each, as in 3,1,2, where N is from 2 to 8"

  fn read(text: Str) -> Order? {
    horses = try parse_horses(text)
    if is_whole_field(horses) { Order { horses } } else { none }
  }
}

// Reads numbers with commas between them, such as "3,1,2".
pub fn parse_horses(text: Str) -> List<Horse>? {
  var horses = List<Horse>()
  for part in text.split(',') {
    shown = try Int.of(try part.trim().to_u64())
    horses.push(try Horse.of(shown - 1))
  }

  horses
}

test "an order lists the whole field once" {
  expect Order.read("3, 1,2") == Order { horses: [2, 0, 1] }
  expect Order.read(
    each(
      "",
      "1",
      "1,1",
      "1,3",
      "0,1",
      "1,2,",
      "1,-2",
      "1,2,3,4,5,6,7,8,9",
      "1,18446744073709551615",
    )
  ) is none
}
