// These tests run the real main on a simulated machine.
import server/scenarios { run_command }

fn with_tool(scene: fn()) { scenarios.run(main, autostart: false, scene) }

test "it prints the result, or the motors' schedule" with scenarios {
  with_tool(() => {
    expect run_command("-o 2,1 -v commentary").stdout
      .ends_with("Result:\n  1. Lodestone (#2)\n  2. Tin Lizzie (#1)\n")
    expect run_command("-o 2,1 -v motors").stdout
      .starts_with("tick,horse,lane,position,speed\n0,1,4,42,0\n0,2,8,42,0\n1,1,4,43,1\n")
  })
}

test "a bad command line is refused" with scenarios {
  with_tool(() => {
    for arguments in [
      "", "-o 1", "-o 1,1", "-o 1,2 -s x", "-o 1,2 -v x", "-o 1,2 fall:1", "-o 1,2 duel:1,3",
    ] {
      ran = run_command(arguments)
      expect ran.exit_code == 2 and ran.stdout == ""
    }
  })
}

test "the operator is told of each moment that's dropped" with scenarios {
  with_tool(() => {
    ran = run_command("-o 2,1 late-charge:1 fast-start:1 fast-start:2")
    expect ran.exit_code == 0
    expect ran.stderr.lines() == [
      "derby: dropped late-charge:1, because that horse has to finish last",
      "derby: dropped fast-start:2, because it clashes with fast-start:1",
    ]
  })
}
