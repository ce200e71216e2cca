// Plays a race on the terminal. Each frame is drawn over the last, and no terminal mode is changed,
// so Ctrl-C leaves nothing to restore.
import io
import ./commentary
import ./picture { Look }
import ./race { Race }
import ./track { winning_tick }

// The picture freezes for this many ticks at the gate, and for the photo at the post.
const held_ticks = 15

// Whether the output is a terminal with room for a frame and the cursor below it.
pub fn fits_terminal() -> Bool {
  if not Terminal.is_terminal(:output) { return false }

  match Terminal.size(:output) {
    :ok(columns, rows) => columns > picture.columns and rows > picture.rows
    :unknown => true
  }
}

pub fn play(race: Race, look: Look, tick_time: Duration) {
  for tick, caption in commentary.captions(race) {
    var text: Text = if tick == 0 { "" } else { "\r\u{1b}[{picture.rows}A" }
    for line in picture.frame(race, tick, caption, look) { text.add("{line}\u{1b}[K\n") }
    io.write_stdout(text)
    if tick_time == 0s { continue }

    is_held = tick == 0 or tick == winning_tick

    // `tasks.sleep` would bring in the runtime for tasks, which takes twice as long to start.
    if Timer.sleep(if is_held { tick_time * held_ticks } else { tick_time }) is not :woke { return }
  }
}
