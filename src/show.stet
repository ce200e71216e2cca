// Plays a race on the terminal. Each frame is drawn over the last, and no terminal mode is changed,
// so Ctrl-C leaves nothing to restore.
import io
import ./buffer { Buffer }
import ./commentary
import ./picture { Look }
import ./race { Race }
import ./report
import ./track { winning_tick }

// The picture freezes for this many ticks at the gate, and for the photo at the post.
const held_ticks = 15

// Why the output's terminal can't show a live race, if it can't. It has to move its cursor, and
// have room for a frame and the cursor below it.
pub fn terminal_problem() -> Text? {
  if Env.get("TERM") is some(kind) and kind == "dumb" { return "can't redraw the picture" }

  :ok(columns, rows) = Terminal.size(:output) else return none
  if columns > picture.columns and rows > picture.rows { return none }

  "is too small for the picture"
}

const back_to_top = "\r\u{1b}[{picture.rows}A"

// Ends with the result. With no time between ticks, it writes many frames at once.
pub fn play(race: Race, calls_second: Bool, look: Look, tick_time: Duration) {
  var buffer = Buffer.new(), words = ""
  for tick, caption in commentary.captions(race, calls_second) {
    if caption.since == tick { words = caption.words() }
    if tick > 0 { buffer.add(back_to_top) }
    picture.draw(edit buffer, race, tick, words, look, is_live: true)
    if tick_time == 0s {
      buffer.make_room(picture.max_frame_size(look), bytes => io.write_stdout(bytes))
      continue
    }

    buffer.flush(bytes => io.write_stdout(bytes))
    is_held = tick == 0 or tick == winning_tick

    // `tasks.sleep` would bring in the runtime for tasks, which takes twice as long to start.
    if Timer.sleep(if is_held { tick_time * held_ticks } else { tick_time }) is not :woke { return }
  }

  buffer.add("{report.result(race)}\n")
  buffer.flush(bytes => io.write_stdout(bytes))
}
