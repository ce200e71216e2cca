// These tests run the real main on a simulated machine.
import codec
import sha256
import tasks
import extra/tui
import server/scenarios { CommandResult, HostProcess, becomes_true, run_command, start_command }

fn with_tool(scene: fn()) { scenarios.run(main, autostart: false, scene) }

fn run(arguments: Str, has_terminal: Bool = false) -> CommandResult {
  var ran = CommandResult {}
  with_tool(() => { ran = run_command(arguments, has_terminal: has_terminal) })
  ran
}

// The output of a command, which has to succeed, and tell of just these dropped moments.
fn printed(arguments: Str, dropped: [Str] = []) -> Text {
  ran = run(arguments)
  expect ran.exit_code == 0
  expect ran.stderr == dropped.map(why => "derby: dropped {why}\n").join("")
  ran.stdout
}

// The commentary's lines that come before the result.
fn calls(arguments: Str, dropped: [Str] = []) -> Text {
  printed("{arguments} -v commentary", dropped).cut_text("\nResult:").0
}

// The message for a command line, which has to be refused.
fn refusal(arguments: Str) -> Text {
  ran = run(arguments)
  expect ran.exit_code == 2 and ran.stdout == ""
  ran.stderr
}

test "it prints the result, or the motors' schedule" with scenarios {
  expect printed("-o 2,1 -v commentary")
    .ends_with("Result:\n  1. Lodestone (#2)\n  2. Tin Lizzie (#1)\n")
  expect printed("-o 2,1 -v motors")
    .starts_with("tick,horse,lane,position,speed\n0,1,4,42,0\n0,2,8,42,0\n1,1,4,43,1\n")
}

test "the schedule goes on until the carriages have stopped" with scenarios {
  expect printed("-s 1 -o 2,1 -v motors").lines()[1 + 2 * 319..].join("\n") == """
    319,1,12,1004,3
    319,2,8,1008,3
    320,1,12,1007,3
    320,2,8,1011,3
    321,1,12,1009,2
    321,2,8,1013,2
    322,1,12,1010,1
    322,2,8,1014,1
    323,1,12,1010,0
    323,2,8,1014,0
    """
}

test "calls that would flash past aren't made" with scenarios {
  expect calls("-s 177 -o 4,5,3,7,1,2,6 breakaway:3") == """
      0  They're under starter's orders...
      1  And they're off!
     15  Tin Lizzie (#1) takes the lead.
     41  There's nothing between them up front!
     55  Lodestone (#2) shows in front.
     91  Lodestone (#2) shows the way.
    118  Lodestone (#2) and Clockwork (#3) are neck and neck!
    126  Clockwork (#3) takes the lead.
    153  Clockwork (#3) has broken away from the field!
    186  There's nothing between them up front!
    205  Clockwork (#3) and Brass Tacks (#5) are neck and neck!
    221  There's nothing between them up front!
    235  Penny Drop (#4) and Brass Tacks (#5) are neck and neck!
    247  Penny Drop (#4) takes the lead.
    267  Penny Drop (#4) and Brass Tacks (#5) are neck and neck!
    280  Brass Tacks (#5) hits the front!
    300  Penny Drop (#4) wins by half a length!
    """
}

test "the calls of a race with a breakaway, a late charge and a photo finish" with scenarios {
  expect calls("-s 7 -o 3,1,4,2,6,5 late-charge:3 breakaway:6 photo-finish") == """
      0  They're under starter's orders...
      1  And they're off!
     15  Clockwork (#3) takes the lead.
     51  Clockwork (#3) sets the pace.
     87  Clockwork (#3) shows the way.
    103  Clockwork (#3) and Dynamo (#6) are neck and neck!
    117  Dynamo (#6) takes the lead.
    153  Dynamo (#6) has broken away from the field!
    181  Dynamo (#6) shows the way.
    193  Lodestone (#2) goes on.
    225  There's nothing between them up front!
    233  Brass Tacks (#5) takes the lead.
    250  From dead last, here comes Clockwork (#3) with a late charge!
    264  Penny Drop (#4) hits the front!
    300  A photo finish! Clockwork (#3) wins by a nose!
    """
}

test "the calls of a race with a duel and a charge to a minor place" with scenarios {
  expect calls("-s 436 -o 1,2,8,5,7,6,3,4 duel:1,7 late-charge:3") == """
      0  They're under starter's orders...
      1  And they're off!
     15  Clockwork (#3) and Penny Drop (#4) are neck and neck!
     51  Clockwork (#3) and Penny Drop (#4) are neck and neck!
     64  Tin Lizzie (#1) and Clockwork (#3) are neck and neck!
    100  Tin Lizzie (#1) and Clockwork (#3) are neck and neck!
    112  Tin Lizzie (#1) takes the lead.
    148  Tin Lizzie (#1) sets the pace.
    162  Tin Lizzie (#1) and Velvet Turf (#7) are neck and neck!
    195  What a duel! Tin Lizzie (#1) and Velvet Turf (#7) fight it out!
    214  Tin Lizzie (#1) goes on.
    224  Tin Lizzie (#1) takes the lead.
    250  From dead last, here comes Clockwork (#3) with a late charge!
    264  Tin Lizzie (#1) and Last Token (#8) are neck and neck!
    271  Tin Lizzie (#1) and Lodestone (#2) are neck and neck!
    281  Lodestone (#2) hits the front!
    300  Tin Lizzie (#1) wins by a neck!
    """
}

test "the calls of a race with three stumbles in a row" with scenarios {
  request = "-s 5 -o 2,4,1,3 fast-start:4 stumble:1 stumble:2 stumble:3 late-charge:3"
  expect calls(request, dropped: ["late-charge:3, because that horse has to finish last"]) == """
      0  They're under starter's orders...
      1  And they're off!
     15  Penny Drop (#4) takes the lead.
     40  A flying start, and Penny Drop (#4) has the early lead!
     55  Oh! Tin Lizzie (#1) stumbles!
     62  Oh! Lodestone (#2) stumbles!
     69  Oh! Clockwork (#3) stumbles!
    105  Penny Drop (#4) shows the way.
    141  Penny Drop (#4) still leads.
    177  Penny Drop (#4) sets the pace.
    198  Lodestone (#2) goes on.
    237  Tin Lizzie (#1) and Lodestone (#2) are neck and neck!
    247  Tin Lizzie (#1) takes the lead.
    266  There's nothing between them up front!
    280  Lodestone (#2) and Penny Drop (#4) are neck and neck!
    300  Lodestone (#2) wins by a neck!
    """
}

test "the calls of a race with no moments" with scenarios {
  expect calls("-s 2 -o 2,3,1") == """
      0  They're under starter's orders...
      1  And they're off!
     15  Lodestone (#2) takes the lead.
     51  Lodestone (#2) sets the pace.
     87  Lodestone (#2) shows the way.
    123  Lodestone (#2) still leads.
    142  Tin Lizzie (#1) and Lodestone (#2) are neck and neck!
    149  Tin Lizzie (#1) shows in front.
    176  Tin Lizzie (#1) and Lodestone (#2) are neck and neck!
    186  Lodestone (#2) goes on.
    222  Lodestone (#2) still leads.
    258  It's Lodestone (#2) in front, with the post to come!
    265  Lodestone (#2) and Clockwork (#3) are neck and neck!
    279  Clockwork (#3) hits the front!
    300  A photo finish! Lodestone (#2) wins by a nose!
    """
}

// In this race, no call would last at ticks 183 to 185, or 296 to 299.
const has_empty_lines = "-s 177 -o 4,5,3,7,1,2,6 breakaway:3"

test "the highlights have a still for each call, and none for an empty line" with scenarios {
  request = each(has_empty_lines, "{has_empty_lines} --places")
  stills = printed("{request} -v highlights").split_text("]   tick ").list()
  captioned = stills[1..].map(still => "{still.lines()[0].pad_start(3)}  {still.lines()[19]}")
  expect captioned.join("\n") == calls(request)
}

test "the summary of a race with no moments" with scenarios {
  expect printed("-s 2 -o 2,3,1 -v summary") == """
    A photo finish! Lodestone (#2) wins by a nose!
    Result:
      1. Lodestone (#2)
      2. Clockwork (#3)
      3. Tin Lizzie (#1)
    Moments: none

    """
}

test "the summary lists each kept moment once, in the order asked for" with scenarios {
  output = printed(
    "-o 2,3,1 -v summary stumble:3 duel:3,1 late-charge:1 duel:1,3 fast-start:2",
    dropped: ["late-charge:1, because that horse has to finish last"],
  )
  expect output.ends_with("\nMoments: stumble:3 duel:1,3 fast-start:2\n")
}

test "a win by a length and a half" with scenarios {
  expect printed("-s 1 -o 3,1,2 -v summary breakaway:2 win-by:1.5") == """
    Clockwork (#3) wins by a length and a half!
    Result:
      1. Clockwork (#3)
      2. Tin Lizzie (#1)
      3. Lodestone (#2)
    Moments: breakaway:2 win-by:1.5

    """
}

test "a late charger wins by three lengths in a full field" with scenarios {
  moments = ["win-by:3", "fast-start:5", "breakaway:1", "late-charge:6"]
  expect printed("-s 9 -o 6,8,1,3,2,7,4,5 -v summary {moments.join(" ")}") == """
    Dynamo (#6) wins by three lengths!
    Result:
      1. Dynamo (#6)
      2. Last Token (#8)
      3. Tin Lizzie (#1)
      4. Clockwork (#3)
      5. Lodestone (#2)
      6. Velvet Turf (#7)
      7. Penny Drop (#4)
      8. Brass Tacks (#5)
    Moments: win-by:3 fast-start:5 breakaway:1 late-charge:6

    """
}

test "a crowded race keeps every moment, though a duelist charges to seventh" with scenarios {
  (race, moments) = each(
    (
      "-s 1 -o 4,1,2,7,3,6,8,5",
      "late-charge:8 stumble:4 win-by:3 duel:5,8 stumble:1 breakaway:6 stumble:5 fast-start:2 stumble:8 stumble:7",
    ),
    ("-s 0 -o 4,8,5,3,1,6,2,7", "win-by:3 late-charge:2 duel:2,6 breakaway:7"),
    (
      "-s 0 -o 4,8,5,3,1,6,2,7",
      "win-by:3 late-charge:2 duel:2,6 breakaway:7 fast-start:4 stumble:1 stumble:2 stumble:3 stumble:4 stumble:5 stumble:6 stumble:7 stumble:8",
    ),
  )
  output = printed("{race} -v summary {moments}")
  expect output.starts_with("Penny Drop (#4) wins by three lengths!\n")
  expect output.ends_with("\nMoments: {moments}\n")
}

test "a winner leads through a stumble and a duel, and holds on" with scenarios {
  moments = ["leads-from:start", "stumble:7", "duel:7,2", "late-charge:2", "photo-finish"]
  expect printed("-s 4 -o 7,2,5,1,8,3,6,4 -v summary {moments.join(" ")}") == """
    A photo finish! Velvet Turf (#7) holds on by a nose!
    Result:
      1. Velvet Turf (#7)
      2. Lodestone (#2)
      3. Brass Tacks (#5)
      4. Tin Lizzie (#1)
      5. Last Token (#8)
      6. Clockwork (#3)
      7. Dynamo (#6)
      8. Penny Drop (#4)
    Moments: leads-from:start stumble:7 duel:2,7 late-charge:2 photo-finish

    """
}

test "a lead from halfway and a margin outrank the moments after them" with scenarios {
  moments = [
    "leads-from:halfway", "fast-start:1", "breakaway:1", "duel:2,6", "win-by:2.5", "photo-finish",
    "leads-from:start", "win-by:2.5", "win-by:1", "late-charge:4", "late-charge:6",
  ]
  dropped = [
    "breakaway:1, because it clashes with leads-from:halfway",
    "duel:2,6, because it clashes with leads-from:halfway",
    "photo-finish, because it clashes with win-by:2.5",
    "leads-from:start, because it clashes with leads-from:halfway",
    "win-by:1, because it clashes with win-by:2.5",
    "late-charge:4, because it clashes with leads-from:halfway",
  ]
  expect printed("-s 12 -o 4,2,6,1,5,3 -v summary {moments.join(" ")}", dropped) == """
    Penny Drop (#4) wins by two and a half lengths!
    Result:
      1. Penny Drop (#4)
      2. Lodestone (#2)
      3. Dynamo (#6)
      4. Tin Lizzie (#1)
      5. Brass Tacks (#5)
      6. Clockwork (#3)
    Moments: leads-from:halfway fast-start:1 win-by:2.5 late-charge:6

    """
}

test "a lead gives way to the earliest moment that's in its way" with scenarios {
  moments = ["breakaway:3", "duel:1,5", "leads-from:halfway", "leads-from:furlong", "win-by:0.5"]
  dropped = ["leads-from:halfway, because it clashes with breakaway:3"]
  expect printed("-s 3 -o 2,5,1,4,3 -v summary {moments.join(" ")}", dropped) == """
    Lodestone (#2) wins by half a length!
    Result:
      1. Lodestone (#2)
      2. Brass Tacks (#5)
      3. Tin Lizzie (#1)
      4. Penny Drop (#4)
      5. Clockwork (#3)
    Moments: breakaway:3 duel:1,5 leads-from:furlong win-by:0.5

    """
}

test "a race is unchanged by a lead and a margin that are dropped" with scenarios {
  view = each("live", "highlights", "commentary", "motors")
  request = "-s 7 -o 3,1,4,2,6,5 -t 0s -v {view} late-charge:3 breakaway:6"
  dropped = [
    "leads-from:start, because it clashes with late-charge:3",
    "win-by:2, because it clashes with photo-finish",
  ]
  expect printed("{request} leads-from:start photo-finish win-by:2", dropped)
    == printed("{request} photo-finish")
}

test "a margin or a lead that isn't on offer is refused, and the help says which are"
    with scenarios {
  for kind in ["win-by", "leads-from"] {
    expect refusal("-o 2,1 -v summary {kind}:4").contains(kind)
  }

  help = printed("--help")
  expect help.contains("win-by:L") and help.contains("leads-from:S")
}

test "second place is called as the runner-up gets home" with scenarios {
  output = printed("-s 1 -o 3,1,2 -v commentary --places win-by:3")
  expect output == """
      0  They're under starter's orders...
      1  And they're off!
     15  Clockwork (#3) takes the lead.
     51  Clockwork (#3) sets the pace.
     87  Clockwork (#3) shows the way.
    123  Clockwork (#3) still leads.
    137  Tin Lizzie (#1) and Clockwork (#3) are neck and neck!
    151  Tin Lizzie (#1) shows in front.
    187  Tin Lizzie (#1) and Lodestone (#2) are neck and neck!
    195  Lodestone (#2) goes on.
    225  Tin Lizzie (#1) and Lodestone (#2) are neck and neck!
    233  Tin Lizzie (#1) takes the lead.
    260  Tin Lizzie (#1) and Clockwork (#3) are neck and neck!
    267  Clockwork (#3) hits the front!
    300  Clockwork (#3) wins by three lengths!
    308  Tin Lizzie (#1) takes second place.
    Result:
      1. Clockwork (#3)
      2. Tin Lizzie (#1)
      3. Lodestone (#2)

    """
  expect printed("-s 1 -o 3,1,2 -v commentary win-by:3")
    == output.replace("308  Tin Lizzie (#1) takes second place.\n", "")
}

test "second place is called with only two horses" with scenarios {
  expect printed("-s 6 -o 2,1 -v commentary -p leads-from:start win-by:3") == """
      0  They're under starter's orders...
      1  And they're off!
     15  Tin Lizzie (#1) and Lodestone (#2) are neck and neck!
     29  Lodestone (#2) takes the lead.
     65  Lodestone (#2) sets the pace.
    101  Lodestone (#2) shows the way.
    137  Lodestone (#2) still leads.
    173  Lodestone (#2) sets the pace.
    209  Lodestone (#2) shows the way.
    245  Lodestone (#2) still leads.
    281  It's Lodestone (#2) in front, with the post to come!
    300  Lodestone (#2) wins by three lengths!
    308  Tin Lizzie (#1) takes second place.
    Result:
      1. Lodestone (#2)
      2. Tin Lizzie (#1)

    """
}

test "second place is called in a full field, and no later place is" with scenarios {
  dropped = ["photo-finish, because it clashes with win-by:3"]
  output = printed(
    "-s 4 -o 7,2,5,1,8,3,6,4 -v commentary --places win-by:3 breakaway:4 late-charge:2 photo-finish",
    dropped,
  )
  expect output == """
      0  They're under starter's orders...
      1  And they're off!
     15  Clockwork (#3) takes the lead.
     47  Velvet Turf (#7) shows in front.
     78  Clockwork (#3) and Velvet Turf (#7) are neck and neck!
     97  There's nothing between them up front!
    111  Penny Drop (#4) takes the lead.
    153  Penny Drop (#4) has broken away from the field!
    182  Clockwork (#3) goes on.
    222  Brass Tacks (#5) takes the lead.
    250  From dead last, here comes Lodestone (#2) with a late charge!
    273  Velvet Turf (#7) hits the front!
    300  Velvet Turf (#7) wins by three lengths!
    308  Lodestone (#2) takes second place.
    Result:
      1. Velvet Turf (#7)
      2. Lodestone (#2)
      3. Brass Tacks (#5)
      4. Tin Lizzie (#1)
      5. Last Token (#8)
      6. Clockwork (#3)
      7. Dynamo (#6)
      8. Penny Drop (#4)

    """
}

test "the summary leaves out second place" with scenarios {
  expect printed("-s 1 -o 3,1,2 -v summary --places win-by:3") == """
    Clockwork (#3) wins by three lengths!
    Result:
      1. Clockwork (#3)
      2. Tin Lizzie (#1)
      3. Lodestone (#2)
    Moments: win-by:3

    """
}

test "in a photo finish, second place waits until the win has been read" with scenarios {
  expect calls("-s 2 -o 2,3,1 -p").lines().last_items(2) == [
    "300  A photo finish! Lodestone (#2) wins by a nose!",
    "307  Clockwork (#3) takes second place.",
  ]
}

test "calling second place changes neither the race nor what's dropped" with scenarios {
  view = each("motors", "summary")
  request =
    "-s 7 -o 3,1,4,2,6,5 -v {view} late-charge:3 {each("photo-finish", "win-by:3")} win-by:2"
  ran = run("{request} --places")
  expect ran.exit_code == 0 and ran.stderr.contains("dropped win-by:2")
  expect ran == run(request)
}

test "the option for second place takes no value, and the help lists it" with scenarios {
  expect refusal("-o 2,1 -v commentary --places=2 win-by:3").contains("--places")
  expect printed("--help").contains("-p, --places")
}

test "a photo finish is kept after a charge that needed another run-in" with scenarios {
  expect printed("-s 6 -o 8,2,5,1,7,3,4,6 -v summary late-charge:7 photo-finish") == """
    A photo finish! Last Token (#8) wins by a nose!
    Result:
      1. Last Token (#8)
      2. Lodestone (#2)
      3. Brass Tacks (#5)
      4. Tin Lizzie (#1)
      5. Velvet Turf (#7)
      6. Clockwork (#3)
      7. Penny Drop (#4)
      8. Dynamo (#6)
    Moments: late-charge:7 photo-finish

    """
}

test "a race whose runner-up would have been passed keeps its moments" with scenarios {
  output = printed(
    "-s 13382 -o 7,5,3,1,2,6,4 -v summary breakaway:4 duel:1,4 stumble:7 stumble:2 stumble:5 stumble:3 late-charge:7 win-by:0.5 stumble:6"
  )
  expect output == """
    Velvet Turf (#7) wins by half a length!
    Result:
      1. Velvet Turf (#7)
      2. Brass Tacks (#5)
      3. Clockwork (#3)
      4. Tin Lizzie (#1)
      5. Lodestone (#2)
      6. Dynamo (#6)
      7. Penny Drop (#4)
    Moments: breakaway:4 duel:1,4 stumble:7 stumble:2 stumble:5 stumble:3 late-charge:7 win-by:0.5 stumble:6

    """
}

test "a seed whose charge was already in time keeps its race" with scenarios {
  expect printed("-s 47 -o 8,2,5,1,7,3,4,6 -v commentary late-charge:7 photo-finish") == """
      0  They're under starter's orders...
      1  And they're off!
     15  Lodestone (#2) takes the lead.
     47  Velvet Turf (#7) shows in front.
     83  Velvet Turf (#7) shows the way.
    119  Velvet Turf (#7) still leads.
    141  Clockwork (#3) and Velvet Turf (#7) are neck and neck!
    153  Clockwork (#3) shows in front.
    189  Clockwork (#3) shows the way.
    221  Penny Drop (#4) takes the lead.
    250  From dead last, here comes Velvet Turf (#7) with a late charge!
    264  Last Token (#8) hits the front!
    275  Lodestone (#2) and Last Token (#8) are neck and neck!
    282  Lodestone (#2) hits the front!
    300  A photo finish! Last Token (#8) wins by a nose!
    Result:
      1. Last Token (#8)
      2. Lodestone (#2)
      3. Brass Tacks (#5)
      4. Tin Lizzie (#1)
      5. Velvet Turf (#7)
      6. Clockwork (#3)
      7. Penny Drop (#4)
      8. Dynamo (#6)

    """
}

test "a seed whose runner-up was never passed keeps its race" with scenarios {
  expect printed("-s 108 -o 8,2,5,1,7,3,4,6 -v commentary -p late-charge:7 win-by:1") == """
      0  They're under starter's orders...
      1  And they're off!
     15  Clockwork (#3) takes the lead.
     45  Tin Lizzie (#1) and Clockwork (#3) are neck and neck!
     62  Tin Lizzie (#1) shows in front.
     98  Tin Lizzie (#1) shows the way.
    134  Tin Lizzie (#1) still leads.
    175  There's nothing between them up front!
    183  Penny Drop (#4) goes on.
    220  Penny Drop (#4) and Last Token (#8) are neck and neck!
    232  Last Token (#8) takes the lead.
    250  From dead last, here comes Velvet Turf (#7) with a late charge!
    286  It's Last Token (#8) in front, with the post to come!
    300  Last Token (#8) wins by a length!
    307  Lodestone (#2) takes second place.
    Result:
      1. Last Token (#8)
      2. Lodestone (#2)
      3. Brass Tacks (#5)
      4. Tin Lizzie (#1)
      5. Velvet Turf (#7)
      6. Clockwork (#3)
      7. Penny Drop (#4)
      8. Dynamo (#6)

    """
}

test "a late charge by the last horse is dropped, though that horse could have made one"
    with scenarios {
  dropped = ["late-charge:3, because that horse has to finish last"]
  expect printed("-s 458 -o 1,2,3 -v commentary late-charge:3", dropped) == """
      0  They're under starter's orders...
      1  And they're off!
     15  Tin Lizzie (#1) and Clockwork (#3) are neck and neck!
     29  Clockwork (#3) takes the lead.
     71  Tin Lizzie (#1) and Clockwork (#3) are neck and neck!
     85  Tin Lizzie (#1) goes on.
    121  Tin Lizzie (#1) still leads.
    131  There's nothing between them up front!
    145  Clockwork (#3) shows in front.
    179  There's nothing between them up front!
    192  Tin Lizzie (#1) goes on.
    228  Tin Lizzie (#1) still leads.
    266  Tin Lizzie (#1) and Lodestone (#2) are neck and neck!
    280  Lodestone (#2) hits the front!
    300  Tin Lizzie (#1) wins by half a length!
    Result:
      1. Tin Lizzie (#1)
      2. Lodestone (#2)
      3. Clockwork (#3)

    """
}

test "a winner that leads from the last furlong holds on by a neck" with scenarios {
  expect printed("-s 0 -o 3,1,4,2 -v summary leads-from:furlong stumble:3") == """
    Clockwork (#3) holds on by a neck!
    Result:
      1. Clockwork (#3)
      2. Tin Lizzie (#1)
      3. Penny Drop (#4)
      4. Lodestone (#2)
    Moments: leads-from:furlong stumble:3

    """
}

test "a close race can be won by three-quarters of a length" with scenarios {
  expect printed("-s 25 -o 5,2,4,1,3 -v summary duel:4,2") == """
    Brass Tacks (#5) wins by three-quarters of a length!
    Result:
      1. Brass Tacks (#5)
      2. Lodestone (#2)
      3. Penny Drop (#4)
      4. Tin Lizzie (#1)
      5. Clockwork (#3)
    Moments: duel:2,4

    """
}

test "the calls of a race with a negative seed, a lead from halfway and a margin" with scenarios {
  output = printed(
    "--seed=-12 -o 2,5,1,4,3 -v commentary -p fast-start:4 stumble:2 leads-from:halfway late-charge:1 win-by:2"
  )
  expect output == """
      0  They're under starter's orders...
      1  And they're off!
     15  Penny Drop (#4) takes the lead.
     40  A flying start, and Penny Drop (#4) has the early lead!
     62  Oh! Lodestone (#2) stumbles!
     94  Tin Lizzie (#1) and Penny Drop (#4) are neck and neck!
    108  Tin Lizzie (#1) takes the lead.
    144  Tin Lizzie (#1) and Lodestone (#2) are neck and neck!
    152  Lodestone (#2) shows in front.
    188  Lodestone (#2) shows the way.
    224  Lodestone (#2) still leads.
    250  From dead last, here comes Tin Lizzie (#1) with a late charge!
    286  It's Lodestone (#2) in front, with the post to come!
    300  Lodestone (#2) wins by two lengths!
    307  Brass Tacks (#5) takes second place.
    Result:
      1. Lodestone (#2)
      2. Brass Tacks (#5)
      3. Tin Lizzie (#1)
      4. Penny Drop (#4)
      5. Clockwork (#3)

    """
}

fn digest(text: Str) -> Text { codec.hex(sha256.sha256(text)) }

test "the highlights of a race with a stumble" with scenarios {
  expect digest(printed("-s 3 -o 2,1 leads-from:start stumble:1"))
    == "7af3c78125b48ffec0fb5c7ede537aab696e6cbcb6b8290b1df008ed616046fb"
}

test "the highlights of a race from under the turf" with scenarios {
  expect digest(printed("-s 8 -o 1,2 -v highlights --underside leads-from:start"))
    == "34a9f373e7dfc09935a9364f0f6c5b9226e602e51fd5972c89499a3bba044d35"
}

test "a moment for a horse that isn't in the race is refused" with scenarios {
  expect refusal("-o 2,1,3 -v summary duel:1,4")
    .contains("duel:1,4 names a horse that isn't in the race")
}

test "a field of nine is refused" with scenarios {
  expect refusal("-o 1,2,3,4,5,6,7,8,9 -v summary").contains("must list horses 1 to N")
}

test "a bad command line is refused" with scenarios {
  for arguments in [
    "", "-o 1", "-o 1,1", "-o 1,2 -s x", "-o 1,2 -v x", "-o 1,2 fall:1", "-o 1,2 duel:1,3",
  ] {
    expect refusal(arguments) != ""
  }
}

test "the operator is told of each moment that's dropped" with scenarios {
  dropped = [
    "late-charge:1, because that horse has to finish last",
    "fast-start:2, because it clashes with fast-start:1",
  ]
  _ = printed("-o 2,1 late-charge:1 fast-start:1 fast-start:2", dropped)
}

fn screen(app: HostProcess, columns: Int = 80, rows: Int = 24) -> Text {
  var pane = tui.Pane.new(columns, rows, 0)
  _ = pane.push(app.terminal_output().replace("\n", "\r\n").bytes)
  pane.frame(0).text()
}

test "on a terminal, the race is animated in place and in real time" with scenarios {
  with_tool(() => {
    app = start_command("-o 2,1,3 photo-finish", has_terminal: true)
    _ = tasks.sleep(1s)
    expect screen(app).contains("under starter's orders")

    _ = tasks.sleep(1s)
    expect screen(app).contains("And they're off!") and not screen(app).contains("orders")
    expect screen(app).count("MINIATURE DERBY") == 1

    _ = tasks.sleep(24s)
    expect screen(app).contains("tick 300") and screen(app).contains("(#2) wins by a nose!")
    expect app.wait_for_exit(3s) == 0
    expect screen(app).contains("1. Lodestone (#2)")
  })
}

test "on a terminal, an empty line shows nothing of the words before it" with scenarios {
  with_tool(() => {
    app = start_command("{has_empty_lines} -t 1s", has_terminal: true)

    // The gate is held for 15 ticks, so this is halfway through tick 182.
    _ = tasks.sleep(196.5s)
    expect screen(app).lines()[19].trim() == "Clockwork (#3) has broken away from the field!"

    _ = tasks.sleep(1s)
    expect screen(app).contains("tick 183") and screen(app).split('\n').get(19)?.trim() == ""

    _ = tasks.sleep(3s)
    expect screen(app).lines()[19].trim() == "There's nothing between them up front!"
  })
}

test "on a terminal, second place takes over the caption line to the end" with scenarios {
  with_tool(() => {
    app = start_command("-s 2 -o 2,3,1 -t 1s -p", has_terminal: true)
    _ = tasks.sleep(330s)
    expect becomes_true(10s, () => screen(app).contains("tick 306"))
    expect screen(app).lines()[19].trim() == "A photo finish! Lodestone (#2) wins by a nose!"

    _ = tasks.sleep(1s)
    expect screen(app).contains("tick 307")
    expect screen(app).lines()[19].trim() == "Clockwork (#3) takes second place."
    expect app.wait_for_exit(15s) == 0
    expect screen(app).contains("takes second place.") and screen(app).contains("Result:")
  })
}

test "a terminal under 77 columns or 21 rows gets the commentary alone" with scenarios {
  (columns, rows, fits) = each((77, 21, true), (76, 21, false), (77, 20, false))
  with_tool(() => {
    app = start_command("-o 2,1", has_terminal: true)
    app.resize(columns, rows)
    expect app.wait_for_exit(30s) == 0
    expect app.terminal_output().contains("MINIATURE DERBY") == fits
    expect app.terminal_output().contains("too small") == not fits
    expect app.terminal_output().contains("Lodestone (#2) wins by")
  })
}

test "a dropped moment is still on screen when the race is over" with scenarios {
  (columns, rows) = each((80, 21), (60, 20), (80, 24))
  with_tool(() => {
    app = start_command("-o 1,2,3,4,5,6,7,8 late-charge:8", has_terminal: true)
    app.resize(columns, rows)
    expect app.wait_for_exit(30s) == 0

    // On the narrow terminal, the message takes two rows.
    expect screen(app, columns, rows)
      .trim_end()
      .replace("\n", "")
      .ends_with("derby: dropped late-charge:8, because that horse has to finish last")
  })
}

test "a dumb terminal gets the commentary alone" with scenarios {
  with_tool(() => {
    app = start_command("TERM=dumb -o 2,1", has_terminal: true)
    expect app.wait_for_exit(30s) == 0
    expect app.terminal_output().count("MINIATURE DERBY") == 0
    expect app.terminal_output().contains("Lodestone (#2) wins by")
  })
}

test "in a pipe, it prints highlights with no escape codes" with scenarios {
  output = printed("-o 2,1")
  expect output.starts_with("MINIATURE DERBY") and not output.contains("\u{1b}")
}

test "unless a live view is asked for, escape codes only go where they're understood"
    with scenarios {
  (term, has_terminal) = each(("dumb", true), ("dumb", false), ("xterm", false))
  colors = each("", "NO_COLOR=1", "COLORTERM=truecolor")
  view = each("", "-u", "-v highlights", "-v commentary", "-v motors", "-v summary")
  ran = run("TERM={term} {colors} -o 2,1 -t 0s {view}", has_terminal: has_terminal)
  has_escapes = ran.stdout.contains("\u{1b}")
  expect ran.exit_code == 0 and ran.stdout != "" and not has_escapes
}

test "a live race stops when its reader goes away" with scenarios {
  with_tool(() => {
    app = start_command("-o 2,1 -v live")
    app.close_output()
    expect app.wait_for_exit(2s) == 3
  })
}

test "a live race's output counts as lost if only the result is" with scenarios {
  with_tool(() => {
    app = start_command("-o 2,1 -v live -t 1s")
    _ = tasks.sleep(345s)
    expect becomes_true(10s, () => app.stdout().contains("tick 319"))
    app.close_output()
    expect app.wait_for_exit(2s) == 3
  })
}
