// The summary, for each way of winning and for crowded requests.
import server/scenarios
import ../main { printed }

test "the summary of a race with no moments" with scenarios {
  expect printed("-s 2 -o 2,3,1 -v summary") == """
    A photo finish! Lodestone (#2) wins by a nose!
    Result:
      1. Lodestone (#2)
      2. Clockwork (#3)
      3. Tin Lizzie (#1)
    Moments: none

    """
}

test "the summary lists each kept moment once, in the order asked for" with scenarios {
  output = printed(
    "-o 2,3,1 -v summary stumble:3 duel:3,1 late-charge:1 duel:1,3 fast-start:2",
    dropped: ["late-charge:1, because that horse has to finish last"],
  )
  expect output.ends_with("\nMoments: stumble:3 duel:1,3 fast-start:2\n")
}

test "a close race can be won by three-quarters of a length" with scenarios {
  expect printed("-s 25 -o 5,2,4,1,3 -v summary duel:4,2") == """
    Brass Tacks (#5) wins by three-quarters of a length!
    Result:
      1. Brass Tacks (#5)
      2. Lodestone (#2)
      3. Penny Drop (#4)
      4. Tin Lizzie (#1)
      5. Clockwork (#3)
    Moments: duel:2,4

    """
}

test "a win by a length and a half" with scenarios {
  expect printed("-s 1 -o 3,1,2 -v summary breakaway:2 win-by:1.5") == """
    Clockwork (#3) wins by a length and a half!
    Result:
      1. Clockwork (#3)
      2. Tin Lizzie (#1)
      3. Lodestone (#2)
    Moments: breakaway:2 win-by:1.5

    """
}

test "a late charger wins by three lengths in a full field" with scenarios {
  moments = ["win-by:3", "fast-start:5", "breakaway:1", "late-charge:6"]
  expect printed("-s 9 -o 6,8,1,3,2,7,4,5 -v summary {moments.join(" ")}") == """
    Dynamo (#6) wins by three lengths!
    Result:
      1. Dynamo (#6)
      2. Last Token (#8)
      3. Tin Lizzie (#1)
      4. Clockwork (#3)
      5. Lodestone (#2)
      6. Velvet Turf (#7)
      7. Penny Drop (#4)
      8. Brass Tacks (#5)
    Moments: win-by:3 fast-start:5 breakaway:1 late-charge:6

    """
}

test "a winner that leads from the last furlong holds on by a neck" with scenarios {
  expect printed("-s 0 -o 3,1,4,2 -v summary leads-from:furlong stumble:3") == """
    Clockwork (#3) holds on by a neck!
    Result:
      1. Clockwork (#3)
      2. Tin Lizzie (#1)
      3. Penny Drop (#4)
      4. Lodestone (#2)
    Moments: leads-from:furlong stumble:3

    """
}

test "a winner leads through a stumble and a duel, and holds on" with scenarios {
  moments = ["leads-from:start", "stumble:7", "duel:7,2", "late-charge:2", "photo-finish"]
  expect printed("-s 4 -o 7,2,5,1,8,3,6,4 -v summary {moments.join(" ")}") == """
    A photo finish! Velvet Turf (#7) holds on by a nose!
    Result:
      1. Velvet Turf (#7)
      2. Lodestone (#2)
      3. Brass Tacks (#5)
      4. Tin Lizzie (#1)
      5. Last Token (#8)
      6. Clockwork (#3)
      7. Dynamo (#6)
      8. Penny Drop (#4)
    Moments: leads-from:start stumble:7 duel:2,7 late-charge:2 photo-finish

    """
}

test "a crowded race keeps every moment, though a duelist charges to seventh" with scenarios {
  (race, moments) = each(
    (
      "-s 1 -o 4,1,2,7,3,6,8,5",
      "late-charge:8 stumble:4 win-by:3 duel:5,8 stumble:1 breakaway:6 stumble:5 fast-start:2 stumble:8 stumble:7",
    ),
    ("-s 0 -o 4,8,5,3,1,6,2,7", "win-by:3 late-charge:2 duel:2,6 breakaway:7"),
    (
      "-s 0 -o 4,8,5,3,1,6,2,7",
      "win-by:3 late-charge:2 duel:2,6 breakaway:7 fast-start:4 stumble:1 stumble:2 stumble:3 stumble:4 stumble:5 stumble:6 stumble:7 stumble:8",
    ),
  )
  output = printed("{race} -v summary {moments}")
  expect output.starts_with("Penny Drop (#4) wins by three lengths!\n")
  expect output.ends_with("\nMoments: {moments}\n")
}

// With this seed, the search turns down a run-in in which the charger is slow to start.
test "a full field keeps a late charge and a photo finish" with scenarios {
  expect printed("-s 6 -o 8,2,5,1,7,3,4,6 -v summary late-charge:7 photo-finish") == """
    A photo finish! Last Token (#8) wins by a nose!
    Result:
      1. Last Token (#8)
      2. Lodestone (#2)
      3. Brass Tacks (#5)
      4. Tin Lizzie (#1)
      5. Velvet Turf (#7)
      6. Clockwork (#3)
      7. Penny Drop (#4)
      8. Dynamo (#6)
    Moments: late-charge:7 photo-finish

    """
}

// With this seed, the search turns down a run-in in which the runner-up is passed after the win.
test "a charger wins by half a length, in a race that keeps nine moments" with scenarios {
  output = printed(
    "-s 13382 -o 7,5,3,1,2,6,4 -v summary breakaway:4 duel:1,4 stumble:7 stumble:2 stumble:5 stumble:3 late-charge:7 win-by:0.5 stumble:6"
  )
  expect output == """
    Velvet Turf (#7) wins by half a length!
    Result:
      1. Velvet Turf (#7)
      2. Brass Tacks (#5)
      3. Clockwork (#3)
      4. Tin Lizzie (#1)
      5. Lodestone (#2)
      6. Dynamo (#6)
      7. Penny Drop (#4)
    Moments: breakaway:4 duel:1,4 stumble:7 stumble:2 stumble:5 stumble:3 late-charge:7 win-by:0.5 stumble:6

    """
}
