// A plain version of the picture, drawn a spot at a time. The real one has to draw just the same.
import ./commentary { Caption }
import ./field
import ./moment { stumble_start, stumble_ticks }
import ./picture { Look, columns }
import ./race { Race }
import ./track { Horse, Tick, lane_count, post }

// A terminal's code for a color.
type Color = Int
const plain: Color = 39
const green: Color = 32
const silks: [Color; track.max_horses] = [91, 96, 93, 95, 94, 33, 36, 35]

data Spot { symbol: u8 = ' ', color: Color = plain }
type Row = [Spot; columns]

// A horse's three rows, with N for its number. The last column is its nose.
table Posture | top: Str   | middle: Str | legs: Str {
  standing    | `   o /^>` | `,(_N_)  `  | ` || ||  `
  stretched   | `   o_/^>` | `~(_N_)  `  | `_/   \_ `
  landing     | `   o_/^>` | `-(_N_)  `  | ` /|  |\ `
  gathered    | `  _o /^>` | `~(_N_)  `  | `  \\//  `
  pushing     | `  _o /^>` | `-(_N_)  `  | ` /|  >> `
  stumbling   | `   \o/  ` | `~(_N_)_>`  | ` /   << `
}

const gallop: [Posture; 4] = [:stretched, :landing, :gathered, :pushing]
const cells_per_posture = 5
const progress_cells = 40

pub fn frame(race: Race, tick: Tick, caption: Caption, look: Look) -> List<Text> {
  camera = track.window_start(tick)
  var lanes = List.filled_by(lane_count, lane => ground(lane, camera, look))
  for horse, route in race.routes {
    sprite = if look.shows_underside {
      carriage(track.speed(route, tick))
    } else {
      posture(race, horse, tick).sprite()
    }

    for across, line in sprite {
      stamp(edit lanes[route.pose(tick).lane + across], line, route.pose(tick).offset, horse)
    }
  }

  var lines: List<Text> = [heading(race, tick), rail(camera)]
  for lane in lanes { lines.push(painted(lane, look)) }
  lines + [rail(camera), caption.words()]
}

// The legs are geared to the wheels, so they move faster when the horse does.
fn posture(race: Race, horse: Horse, tick: Tick) -> Posture {
  route = race.routes[horse]
  if track.speed(route, tick) == 0 { return :standing }
  if race.moments.has(:stumble(horse)) and 0 < tick - stumble_start(horse) <= stumble_ticks {
    return :stumbling
  }

  gallop[track.position(route, tick) / cells_per_posture % gallop.size]
}

fn Posture.sprite(self) -> List<Text> { [@top, @middle, @legs] }

// All that a carriage reserves: its clearance, its magnet, and an arrow for each step of speed.
fn carriage(speed: Size) -> List<Text> {
  ["...o======o", "...|  (N) |", "...| {">".repeat(speed).pad_end(4)} |", "...o======o"]
}

fn stamp(edit row: Row, line: Str, nose: Int, horse: Horse) {
  for at, symbol in line.bytes {
    shown = if symbol == 'N' { u8('0') + u8(field.number(horse)) } else { symbol }
    row[nose + 1 - line.size + at] = Spot { symbol: shown, color: silks[horse] }
  }
}

fn ground(lane: Int, camera: Int, look: Look) -> Row {
  var row = [Spot {}; columns]
  for column in 0..columns {
    cell = camera + column
    if cell == post {
      row[column] = Spot { symbol: if lane % 2 == 0 { '#' } else { ':' } }
    } else if not look.shows_underside and (cell + 17 * lane * lane) % (59 + lane) == 0 {
      row[column] = Spot { symbol: '"', color: green }
    }
  }

  row
}

fn rail(camera: Int) -> Text {
  var text = ""
  for cell in camera..camera + columns {
    text.push(if cell == post { 'O' } else if cell % 16 == 0 { '+' } else { '=' })
  }

  text
}

// The bar shows how much of the way to the post the leader has come.
fn heading(race: Race, tick: Tick) -> Text {
  front = race.routes.map(route => track.position(route, tick)).max() else panic("no horses")
  start = track.position(race.routes[0], 0)
  done = (min(front, post) - start) * progress_cells / (post - start)
  "MINIATURE DERBY   [{">".repeat(done).pad_end(progress_cells, '.')}]   tick {tick}"
}

fn painted(row: Row, look: Look) -> Text {
  var text = "", color = plain
  for spot in row {
    if look.has_color and spot.symbol != ' ' and spot.color != color {
      color = spot.color
      text.add("\u{1b}[{color}m")
    }

    text.push(spot.symbol)
  }

  text.trim_end() + if color == plain { "" } else { "\u{1b}[{plain}m" }
}
