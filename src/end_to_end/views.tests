// The result, the motors' schedule and the highlights, and where escape codes may go.
import codec
import sha256
import server/scenarios
import ../main { calls, has_empty_lines, printed, run }

test "it prints the result, or the motors' schedule" with scenarios {
  expect printed("-o 2,1 -v commentary")
    .ends_with("Result:\n  1. Lodestone (#2)\n  2. Tin Lizzie (#1)\n")
  expect printed("-o 2,1 -v motors")
    .starts_with("tick,horse,lane,position,speed\n0,1,4,42,0\n0,2,8,42,0\n1,1,4,43,1\n")
}

test "the schedule goes on until the carriages have stopped" with scenarios {
  expect printed("-s 1 -o 2,1 -v motors").lines()[1 + 2 * 319..].join("\n") == """
    319,1,12,1004,3
    319,2,8,1008,3
    320,1,12,1007,3
    320,2,8,1011,3
    321,1,12,1009,2
    321,2,8,1013,2
    322,1,12,1010,1
    322,2,8,1014,1
    323,1,12,1010,0
    323,2,8,1014,0
    """
}

test "the highlights have a still for each call, and none for an empty line" with scenarios {
  request = each(has_empty_lines, "{has_empty_lines} --places")
  stills = printed("{request} -v highlights").split_text("]   tick ").list()
  captioned = stills[1..].map(still => "{still.lines()[0].pad_start(3)}  {still.lines()[19]}")
  expect captioned.join("\n") == calls(request)
}

fn digest(text: Str) -> Text { codec.hex(sha256.sha256(text)) }

test "the highlights of a race with a stumble" with scenarios {
  expect digest(printed("-s 3 -o 2,1 leads-from:start stumble:1"))
    == "7af3c78125b48ffec0fb5c7ede537aab696e6cbcb6b8290b1df008ed616046fb"
}

test "the highlights of a race from under the turf" with scenarios {
  expect digest(printed("-s 8 -o 1,2 -v highlights --underside leads-from:start"))
    == "34a9f373e7dfc09935a9364f0f6c5b9226e602e51fd5972c89499a3bba044d35"
}

test "in a pipe, it prints highlights with no escape codes" with scenarios {
  output = printed("-o 2,1")
  expect output.starts_with("MINIATURE DERBY") and not output.contains("\u{1b}")
}

test "unless a live view is asked for, escape codes only go where they're understood"
    with scenarios {
  (term, has_terminal) = each(("dumb", true), ("dumb", false), ("xterm", false))
  colors = each("", "NO_COLOR=1", "COLORTERM=truecolor")
  view = each("", "-u", "-v highlights", "-v commentary", "-v motors", "-v summary")
  ran = run("TERM={term} {colors} -o 2,1 -t 0s {view}", has_terminal: has_terminal)
  has_escapes = ran.stdout.contains("\u{1b}")
  expect ran.exit_code == 0 and ran.stdout != "" and not has_escapes
}
