// The live view as it runs, and what a terminal that can't show it gets instead.
import tasks
import extra/tui
import server/scenarios { HostProcess, becomes_true, start_command }
import ../main { has_empty_lines, with_tool }

fn screen(app: HostProcess, columns: Int = 80, rows: Int = 24) -> Text {
  var pane = tui.Pane.new(columns, rows, 0)
  _ = pane.push(app.terminal_output().replace("\n", "\r\n").bytes)
  pane.frame(0).text()
}

test "on a terminal, the race is animated in place and in real time" with scenarios {
  with_tool(() => {
    app = start_command("-o 2,1,3 photo-finish", has_terminal: true)
    _ = tasks.sleep(1s)
    expect screen(app).contains("under starter's orders")

    _ = tasks.sleep(1s)
    expect screen(app).contains("And they're off!") and not screen(app).contains("orders")
    expect screen(app).count("MINIATURE DERBY") == 1

    _ = tasks.sleep(24s)
    expect screen(app).contains("tick 300") and screen(app).contains("(#2) wins by a nose!")
    expect app.wait_for_exit(3s) == 0
    expect screen(app).contains("1. Lodestone (#2)")
  })
}

test "on a terminal, an empty line shows nothing of the words before it" with scenarios {
  with_tool(() => {
    app = start_command("{has_empty_lines} -t 1s", has_terminal: true)

    // The gate is held for 15 ticks, so this is halfway through tick 182.
    _ = tasks.sleep(196.5s)
    expect screen(app).lines()[19].trim() == "Clockwork (#3) has broken away from the field!"

    _ = tasks.sleep(1s)
    expect screen(app).contains("tick 183") and screen(app).split('\n').get(19)?.trim() == ""

    _ = tasks.sleep(3s)
    expect screen(app).lines()[19].trim() == "There's nothing between them up front!"
  })
}

test "on a terminal, second place takes over the caption line to the end" with scenarios {
  with_tool(() => {
    app = start_command("-s 2 -o 2,3,1 -t 1s -p", has_terminal: true)
    _ = tasks.sleep(330s)
    expect becomes_true(10s, () => screen(app).contains("tick 306"))
    expect screen(app).lines()[19].trim() == "A photo finish! Lodestone (#2) wins by a nose!"

    _ = tasks.sleep(1s)
    expect screen(app).contains("tick 307")
    expect screen(app).lines()[19].trim() == "Clockwork (#3) takes second place."
    expect app.wait_for_exit(15s) == 0
    expect screen(app).contains("takes second place.") and screen(app).contains("Result:")
  })
}

test "a dropped moment is still on screen when the race is over" with scenarios {
  (columns, rows) = each((80, 21), (60, 20), (80, 24))
  with_tool(() => {
    app = start_command("-o 1,2,3,4,5,6,7,8 late-charge:8", has_terminal: true)
    app.resize(columns, rows)
    expect app.wait_for_exit(30s) == 0

    // On the narrow terminal, the message takes two rows.
    expect screen(app, columns, rows)
      .trim_end()
      .replace("\n", "")
      .ends_with("derby: dropped late-charge:8, because that horse has to finish last")
  })
}

test "a terminal under 77 columns or 21 rows gets the commentary alone" with scenarios {
  (columns, rows, fits) = each((77, 21, true), (76, 21, false), (77, 20, false))
  with_tool(() => {
    app = start_command("-o 2,1", has_terminal: true)
    app.resize(columns, rows)
    expect app.wait_for_exit(30s) == 0
    expect app.terminal_output().contains("MINIATURE DERBY") == fits
    expect app.terminal_output().contains("too small") == not fits
    expect app.terminal_output().contains("Lodestone (#2) wins by")
  })
}

test "a dumb terminal gets the commentary alone" with scenarios {
  with_tool(() => {
    app = start_command("TERM=dumb -o 2,1", has_terminal: true)
    expect app.wait_for_exit(30s) == 0
    expect app.terminal_output().count("MINIATURE DERBY") == 0
    expect app.terminal_output().contains("Lodestone (#2) wins by")
  })
}

test "a live race stops when its reader goes away" with scenarios {
  with_tool(() => {
    app = start_command("-o 2,1 -v live")
    app.close_output()
    expect app.wait_for_exit(2s) == 3
  })
}

test "a live race's output counts as lost if only the result is" with scenarios {
  with_tool(() => {
    app = start_command("-o 2,1 -v live -t 1s")
    _ = tasks.sleep(345s)
    expect becomes_true(10s, () => app.stdout().contains("tick 319"))
    app.close_output()
    expect app.wait_for_exit(2s) == 3
  })
}
