import ./commentary { Caption }
import ./field { Order }
import ./fixtures { planned }
import ./plain_picture

fn full_race() -> Race {
  order = Order { horses: [6, 4, 0, 7, 2, 1, 5, 3] }
  planned(3, order, [:stumble(0), :duel(4, 6), :late_charge(6)]).race
}

fn written(fill: fn(edit Buffer)) -> Text {
  var buffer = Buffer.new(), text = ""
  fill(edit buffer)
  buffer.flush(bytes => text.add(bytes.utf8() else panic("not text")))
  text
}

fn frame(race: Race, tick: Tick, caption: Caption, look: Look) -> List<Text> {
  text =
    written((edit buffer) => draw(edit buffer, race, tick, caption.words(), look, is_live: false))
  text.lines().map(line => copy line)
}

test "every frame is drawn as the plain version draws it" {
  race = full_race()
  look = Look { has_color: each(false, true), shows_underside: each(false, true) }
  for tick, caption in commentary.captions(race) {
    lines = plain_picture.frame(race, tick, caption, look)
    expect frame(race, tick, caption, look) == lines
    live =
      written((edit buffer) => draw(edit buffer, race, tick, caption.words(), look, is_live: true))
    expect live == lines.map(line => "{line}\u{1b}[K\n").join("")
    expect live.size + row_size <= max_frame_size(look)
  }
}

test "a row's width is up to its last mark, wherever that is" {
  var row = [u8(' '); row_size]
  row[columns..].fill('"')
  expect width(row) == 0
  for column in 0..columns {
    row[column] = '>'
    expect width(row) == column + 1
  }
}

test "every frame fits, and shows each horse's nose and number where its carriage is" {
  race = full_race()
  for tick, caption in commentary.captions(race) {
    lines = frame(race, tick, caption, Look {})
    expect lines.size == rows and lines.all(line => line.size <= columns)
    expect lines.last() == caption.words()
    for horse, route in race.routes {
      (row, nose) = (route.pose(tick).lane + 2, route.pose(tick).offset)
      head_row = if posture(race, horse, tick) is :stumbling { row + 1 } else { row }
      expect lines[head_row][nose] == '>'
      expect lines[row + 1][nose - 5..].starts_with("_{horse + 1}_")
    }
  }
}

test "from below, no carriage covers any part of another" {
  race = full_race()
  for tick, caption in commentary.captions(race) {
    floor = frame(race, tick, caption, Look { shows_underside: true })[2..18].join("\n")
    expect floor.count("...o======o") == 16 and floor.count("...|") == 16
  }
}

test "a horse stands at the gate, gallops, and stumbles only while it's slowing for that" {
  race = full_race()
  postures = List.filled_by(track.tick_count, tick => posture(race, 0, tick))
  expect postures[0] == :standing and Posture.all.all(wanted => postures.has(wanted))
  for tick, shown in postures {
    expect (shown is :stumbling) == (55 <= tick <= 62)
    if shown is :stumbling { expect track.speed(race.routes[0], tick) == 2 }
  }
}

test "a colored line ends in the plain color" {
  expect written((edit buffer) => paint(edit buffer, " 1>", [silks[0]; row_size]))
    == " \u{1b}[91m1>\u{1b}[39m"
}
