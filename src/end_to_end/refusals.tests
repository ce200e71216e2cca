// Command lines that are refused, and the help that says what's on offer.
import server/scenarios
import ../main { printed, run }

// The message for a command line, which has to be refused.
fn refusal(arguments: Str) -> Text {
  ran = run(arguments)
  expect ran.exit_code == 2 and ran.stdout == ""
  ran.stderr
}

test "a bad command line is refused" with scenarios {
  for arguments in [
    "", "-o 1", "-o 1,1", "-o 1,2 -s x", "-o 1,2 -v x", "-o 1,2 fall:1", "-o 1,2 duel:1,3",
  ] {
    expect refusal(arguments) != ""
  }
}

test "a field of nine is refused" with scenarios {
  expect refusal("-o 1,2,3,4,5,6,7,8,9 -v summary").contains("must list horses 1 to N")
}

test "a moment for a horse that isn't in the race is refused" with scenarios {
  expect refusal("-o 2,1,3 -v summary duel:1,4")
    .contains("duel:1,4 names a horse that isn't in the race")
}

test "a margin or a lead that isn't on offer is refused, and the help says which are"
    with scenarios {
  for kind in ["win-by", "leads-from"] {
    expect refusal("-o 2,1 -v summary {kind}:4").contains(kind)
  }

  help = printed("--help")
  expect help.contains("win-by:L") and help.contains("leads-from:S")
}

test "the option for second place takes no value, and the help lists it" with scenarios {
  expect refusal("-o 2,1 -v commentary --places=2 win-by:3").contains("--places")
  expect printed("--help").contains("-p, --places")
}
