// Draws one tick of a race as text. A column is one cell of the track and a row is one lane, so the
// horse that looks ahead is the one that is.
import masks
import ./buffer { Buffer }
import ./field
import ./moment { stumble_start, stumble_ticks }
import ./race { Race }
import ./track { Horse, Pose, Tick, lane_count, post, tick_count }

// The camera follows the window, and sees a little way in front of it.
pub const columns = track.window_cells + 12

// The lanes, two rails, the heading and the caption.
pub const rows = lane_count + 4

pub data Look { has_color: Bool = false, shows_underside: Bool = false }

// Enough bytes for a frame, with its escape codes and the padding of its last block. A spot that
// changes the color takes six.
pub fn max_frame_size(look: Look) -> Size {
  (rows + 1) * (row_size + 10) * if look.has_color { 6 } else { 1 }
}

// A terminal's code for a color.
type Color = u8
const plain: Color = 39
const green: Color = 32
const silks: [Color; track.max_horses] = [91, 96, 93, 95, 94, 33, 36, 35]

// A row is rounded up to whole vectors, and what's past its columns is never shown.
const row_size = 80
type Row = [u8; row_size]

// The scenery is drawn as the program is built, in strips as long as the track.
const strip_size = track.pace * tick_count + row_size
type Strip = [u8; strip_size]

const turf: List<Strip> = List.filled_by(lane_count, lane => ground(lane, has_grass: true))
const bare_floor = [ground(0, has_grass: false), ground(1, has_grass: false)]
const rail = strip_of(cell => if cell == post { 'O' } else if cell % 16 == 0 { '+' } else { '=' })

fn ground(lane: Int, has_grass: Bool) -> Strip {
  strip_of(cell => {
    if cell == post {
      return if lane % 2 == 0 { '#' } else { ':' }
    }

    if has_grass and (cell + 17 * lane * lane) % (59 + lane) == 0 { '"' } else { ' ' }
  })
}

fn strip_of(symbol_at: fn(Int) -> u8) -> Strip {
  var strip = [u8(0); strip_size]
  for cell in 0..strip_size { strip[cell] = symbol_at(cell) }
  strip
}

// A horse's three rows, with N for its number. The last column is its nose.
table Posture | top: Str   | middle: Str | legs: Str {
  standing    | `   o /^>` | `,(_N_)  `  | ` || ||  `
  stretched   | `   o_/^>` | `~(_N_)  `  | `_/   \_ `
  landing     | `   o_/^>` | `-(_N_)  `  | ` /|  |\ `
  gathered    | `  _o /^>` | `~(_N_)  `  | `  \\//  `
  pushing     | `  _o /^>` | `-(_N_)  `  | ` /|  >> `
  stumbling   | `   \o/  ` | `~(_N_)_>`  | ` /   << `
}

const gallop: [Posture; 4] = [:stretched, :landing, :gathered, :pushing]
const cells_per_posture = 5

// Each posture's rows, at a size that can be copied in one move.
const sprites: List<[[u8; track.horse_length]; 3]> = Posture.all.map(shape => {
  var sprite = [[u8(0); track.horse_length]; 3]
  for across, line in [shape.top, shape.middle, shape.legs] { sprite[across].copy_from(line) }
  sprite
})

// All that a carriage reserves: its clearance, its magnet, and room for an arrow for each step of
// speed.
const carriage = ["...o======o", "...|  (N) |", "...|      |", "...o======o"]

// How far behind its nose the N is, in a horse's second row and in a carriage's.
const horse_number_at = 4
const carriage_number_at = 3
const arrows_at = 5

const progress_cells = 40
const progress_bar = ">".repeat(progress_cells) + ".".repeat(progress_cells)

// Adds `rows` lines, each at most `columns` wide. The caption's words are on the last. A live frame
// also erases what the frame before it left at the end of each line.
pub simd fn draw(
  edit buffer: Buffer,
  race: Race,
  tick: Tick,
  words: Str,
  look: Look,
  is_live: Bool,
) {
  camera = track.window_start(tick)
  var lanes = [[u8(0); row_size]; lane_count]
  if look.shows_underside {
    draw_underside(edit lanes, race, tick)
  } else {
    for lane in 0..lane_count { lanes[lane].copy_from(turf[lane][camera..camera + row_size]) }
    for horse in 0..race.routes.size { stamp_horse(edit lanes, race, horse, tick) }
  }

  (ending, ending_size) = if is_live { (erasing_newline, 4) } else { (bare_newline, 1) }
  add_heading(edit buffer, race, tick)
  buffer.add_first(ending, ending_size)
  buffer.add_first(rail[camera..camera + row_size], columns)
  buffer.add_first(ending, ending_size)
  for lane, row in lanes[..] {
    if look.has_color {
      paint(edit buffer, row[..width(row)], silks_in(race, tick, lane))
    } else {
      buffer.add_first(row, width(row))
    }

    buffer.add_first(ending, ending_size)
  }

  buffer.add_first(rail[camera..camera + row_size], columns)
  buffer.add_first(ending, ending_size)
  buffer.add(words)
  buffer.add_first(ending, ending_size)
}

const erasing_newline: [u8; 4] = [0x1b, '[', 'K', '\n']
const bare_newline: [u8; 4] = ['\n', 0, 0, 0]

// The legs are geared to the wheels, so they move faster when the horse does.
inline fn posture(race: Race, horse: Horse, tick: Tick) -> Posture {
  route = race.routes[horse]
  if track.speed(route, tick) == 0 { return :standing }
  if 0 < tick - stumble_start(horse) <= stumble_ticks and race.moments.has(:stumble(horse)) {
    return :stumbling
  }

  gallop[track.position(route, tick) / cells_per_posture % gallop.size]
}

inline fn stamp_horse(edit lanes: [Row; lane_count], race: Race, horse: Horse, tick: Tick) {
  Pose { lane, offset } = race.routes[horse].pose(tick)
  sprite = sprites[Int(posture(race, horse, tick))]
  for across in 0..3 { stamp(edit lanes[lane + across], sprite[across], offset) }
  lanes[lane + 1][offset - horse_number_at] = digit(horse)
}

fn draw_underside(edit lanes: [Row; lane_count], race: Race, tick: Tick) {
  camera = track.window_start(tick)
  for lane, edit row in lanes {
    row.copy_from(bare_floor[lane % 2][camera..camera + row_size])
  }

  for horse, route in race.routes {
    Pose { lane, offset } = route.pose(tick)
    for across, line in carriage { stamp(edit lanes[lane + across], line, offset) }
    lanes[lane + 1][offset - carriage_number_at] = digit(horse)
    lanes[lane + 2][offset - arrows_at..][..track.speed(route, tick)].fill('>')
  }
}

inline fn stamp(edit row: Row, line: [u8], nose: Int) {
  row[nose + 1 - line.size..nose + 1].copy_from(line)
}

inline fn digit(horse: Horse) -> u8 { u8('0') + u8(field.number(horse)) }

// The columns up to the last that isn't blank.
inline fn width(row: Row) -> Int {
  split = columns - 64
  right = masks.bitmask_x64(k => row[split + k] != ' ')
  left = masks.bitmask_x16(k => row[k] != ' ')
  if right != 0 { split + right.bit_width() } else { left.bit_width() }
}

// The bar shows how much of the way to the post the leader has come.
inline fn add_heading(edit buffer: Buffer, race: Race, tick: Tick) {
  start = track.position(race.routes[0], 0)
  var front = start
  for route in race.routes { front = max(front, track.position(route, tick)) }
  left = progress_cells - (min(front, post) - start) * progress_cells / (post - start)
  buffer.add("MINIATURE DERBY   [")
  buffer.add(progress_bar.bytes[left..left + progress_cells])
  buffer.add("]   tick ")
  buffer.add_number(tick)
}

// The color of the horse whose carriage is under each column of a lane, if there is one.
fn silks_in(race: Race, tick: Tick, lane: Int) -> [Color; row_size] {
  var colors = [plain; row_size]
  for horse, route in race.routes {
    pose = route.pose(tick)
    if pose.reserves(lane, pose.offset) {
      colors[pose.offset + 1 - track.reserved_cells..pose.offset + 1].fill(silks[horse])
    }
  }

  colors
}

fn paint(edit buffer: Buffer, symbols: [u8], colors: [Color; row_size]) {
  var current = plain
  for column, symbol in symbols {
    color = match symbol {
      ' ' => current
      '"' => green
      '#' | ':' => plain
      else => colors[column]
    }

    if color != current { add_color(edit buffer, color) }
    current = color
    buffer.add([symbol])
  }

  if current != plain { add_color(edit buffer, plain) }
}

fn add_color(edit buffer: Buffer, color: Color) {
  buffer.add("\u{1b}[")
  buffer.add_number(color)
  buffer.add("m")
}
