// What `--places` adds, and what it leaves alone.
import server/scenarios
import ../main { calls, printed, run }

test "second place is called as the runner-up gets home" with scenarios {
  output = printed("-s 1 -o 3,1,2 -v commentary --places win-by:3")
  expect output == """
      0  They're under starter's orders...
      1  And they're off!
     15  Clockwork (#3) takes the lead.
     51  Clockwork (#3) sets the pace.
     87  Clockwork (#3) shows the way.
    123  Clockwork (#3) still leads.
    137  Tin Lizzie (#1) and Clockwork (#3) are neck and neck!
    151  Tin Lizzie (#1) shows in front.
    187  Tin Lizzie (#1) and Lodestone (#2) are neck and neck!
    195  Lodestone (#2) goes on.
    225  Tin Lizzie (#1) and Lodestone (#2) are neck and neck!
    233  Tin Lizzie (#1) takes the lead.
    260  Tin Lizzie (#1) and Clockwork (#3) are neck and neck!
    267  Clockwork (#3) hits the front!
    300  Clockwork (#3) wins by three lengths!
    308  Tin Lizzie (#1) takes second place.
    Result:
      1. Clockwork (#3)
      2. Tin Lizzie (#1)
      3. Lodestone (#2)

    """
  expect printed("-s 1 -o 3,1,2 -v commentary win-by:3")
    == output.replace("308  Tin Lizzie (#1) takes second place.\n", "")
}

test "second place is called with only two horses" with scenarios {
  expect printed("-s 6 -o 2,1 -v commentary -p leads-from:start win-by:3") == """
      0  They're under starter's orders...
      1  And they're off!
     15  Tin Lizzie (#1) and Lodestone (#2) are neck and neck!
     29  Lodestone (#2) takes the lead.
     65  Lodestone (#2) sets the pace.
    101  Lodestone (#2) shows the way.
    137  Lodestone (#2) still leads.
    173  Lodestone (#2) sets the pace.
    209  Lodestone (#2) shows the way.
    245  Lodestone (#2) still leads.
    281  It's Lodestone (#2) in front, with the post to come!
    300  Lodestone (#2) wins by three lengths!
    308  Tin Lizzie (#1) takes second place.
    Result:
      1. Lodestone (#2)
      2. Tin Lizzie (#1)

    """
}

test "second place is called in a full field, and no later place is" with scenarios {
  dropped = ["photo-finish, because it clashes with win-by:3"]
  output = printed(
    "-s 4 -o 7,2,5,1,8,3,6,4 -v commentary --places win-by:3 breakaway:4 late-charge:2 photo-finish",
    dropped,
  )
  expect output == """
      0  They're under starter's orders...
      1  And they're off!
     15  Clockwork (#3) takes the lead.
     47  Velvet Turf (#7) shows in front.
     78  Clockwork (#3) and Velvet Turf (#7) are neck and neck!
     97  There's nothing between them up front!
    111  Penny Drop (#4) takes the lead.
    153  Penny Drop (#4) has broken away from the field!
    182  Clockwork (#3) goes on.
    222  Brass Tacks (#5) takes the lead.
    250  From dead last, here comes Lodestone (#2) with a late charge!
    273  Velvet Turf (#7) hits the front!
    300  Velvet Turf (#7) wins by three lengths!
    308  Lodestone (#2) takes second place.
    Result:
      1. Velvet Turf (#7)
      2. Lodestone (#2)
      3. Brass Tacks (#5)
      4. Tin Lizzie (#1)
      5. Last Token (#8)
      6. Clockwork (#3)
      7. Dynamo (#6)
      8. Penny Drop (#4)

    """
}

test "after a win by a length, second place waits until the win has been read" with scenarios {
  expect printed("-s 108 -o 8,2,5,1,7,3,4,6 -v commentary -p late-charge:7 win-by:1") == """
      0  They're under starter's orders...
      1  And they're off!
     15  Clockwork (#3) takes the lead.
     45  Tin Lizzie (#1) and Clockwork (#3) are neck and neck!
     62  Tin Lizzie (#1) shows in front.
     98  Tin Lizzie (#1) shows the way.
    134  Tin Lizzie (#1) still leads.
    175  There's nothing between them up front!
    183  Penny Drop (#4) goes on.
    220  Penny Drop (#4) and Last Token (#8) are neck and neck!
    232  Last Token (#8) takes the lead.
    250  From dead last, here comes Velvet Turf (#7) with a late charge!
    286  It's Last Token (#8) in front, with the post to come!
    300  Last Token (#8) wins by a length!
    307  Lodestone (#2) takes second place.
    Result:
      1. Last Token (#8)
      2. Lodestone (#2)
      3. Brass Tacks (#5)
      4. Tin Lizzie (#1)
      5. Velvet Turf (#7)
      6. Clockwork (#3)
      7. Penny Drop (#4)
      8. Dynamo (#6)

    """
}

test "in a photo finish, second place waits until the win has been read" with scenarios {
  expect calls("-s 2 -o 2,3,1 -p").lines().last_items(2) == [
    "300  A photo finish! Lodestone (#2) wins by a nose!",
    "307  Clockwork (#3) takes second place.",
  ]
}

test "the summary leaves out second place" with scenarios {
  expect printed("-s 1 -o 3,1,2 -v summary --places win-by:3") == """
    Clockwork (#3) wins by three lengths!
    Result:
      1. Clockwork (#3)
      2. Tin Lizzie (#1)
      3. Lodestone (#2)
    Moments: win-by:3

    """
}

test "calling second place changes neither the race nor what's dropped" with scenarios {
  view = each("motors", "summary")
  request =
    "-s 7 -o 3,1,4,2,6,5 -v {view} late-charge:3 {each("photo-finish", "win-by:3")} win-by:2"
  ran = run("{request} --places")
  expect ran.exit_code == 0 and ran.stderr.contains("dropped win-by:2")
  expect ran == run(request)
}
