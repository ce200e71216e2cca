// Which moments are dropped, and what the operator is told of them.
import server/scenarios
import ../main { printed }

test "the operator is told of each moment that's dropped" with scenarios {
  dropped = [
    "late-charge:1, because that horse has to finish last",
    "fast-start:2, because it clashes with fast-start:1",
  ]
  _ = printed("-o 2,1 late-charge:1 fast-start:1 fast-start:2", dropped)
}

test "a late charge by the last horse is dropped, though that horse could have made one"
    with scenarios {
  dropped = ["late-charge:3, because that horse has to finish last"]
  expect printed("-s 458 -o 1,2,3 -v commentary late-charge:3", dropped) == """
      0  They're under starter's orders...
      1  And they're off!
     15  Tin Lizzie (#1) and Clockwork (#3) are neck and neck!
     29  Clockwork (#3) takes the lead.
     71  Tin Lizzie (#1) and Clockwork (#3) are neck and neck!
     85  Tin Lizzie (#1) goes on.
    121  Tin Lizzie (#1) still leads.
    131  There's nothing between them up front!
    145  Clockwork (#3) shows in front.
    179  There's nothing between them up front!
    192  Tin Lizzie (#1) goes on.
    228  Tin Lizzie (#1) still leads.
    266  Tin Lizzie (#1) and Lodestone (#2) are neck and neck!
    280  Lodestone (#2) hits the front!
    300  Tin Lizzie (#1) wins by half a length!
    Result:
      1. Tin Lizzie (#1)
      2. Lodestone (#2)
      3. Clockwork (#3)

    """
}

test "a lead from halfway and a margin outrank the moments after them" with scenarios {
  moments = [
    "leads-from:halfway", "fast-start:1", "breakaway:1", "duel:2,6", "win-by:2.5", "photo-finish",
    "leads-from:start", "win-by:2.5", "win-by:1", "late-charge:4", "late-charge:6",
  ]
  dropped = [
    "breakaway:1, because it clashes with leads-from:halfway",
    "duel:2,6, because it clashes with leads-from:halfway",
    "photo-finish, because it clashes with win-by:2.5",
    "leads-from:start, because it clashes with leads-from:halfway",
    "win-by:1, because it clashes with win-by:2.5",
    "late-charge:4, because it clashes with leads-from:halfway",
  ]
  expect printed("-s 12 -o 4,2,6,1,5,3 -v summary {moments.join(" ")}", dropped) == """
    Penny Drop (#4) wins by two and a half lengths!
    Result:
      1. Penny Drop (#4)
      2. Lodestone (#2)
      3. Dynamo (#6)
      4. Tin Lizzie (#1)
      5. Brass Tacks (#5)
      6. Clockwork (#3)
    Moments: leads-from:halfway fast-start:1 win-by:2.5 late-charge:6

    """
}

test "a lead gives way to the earliest moment that's in its way" with scenarios {
  moments = ["breakaway:3", "duel:1,5", "leads-from:halfway", "leads-from:furlong", "win-by:0.5"]
  dropped = ["leads-from:halfway, because it clashes with breakaway:3"]
  expect printed("-s 3 -o 2,5,1,4,3 -v summary {moments.join(" ")}", dropped) == """
    Lodestone (#2) wins by half a length!
    Result:
      1. Lodestone (#2)
      2. Brass Tacks (#5)
      3. Tin Lizzie (#1)
      4. Penny Drop (#4)
      5. Clockwork (#3)
    Moments: breakaway:3 duel:1,5 leads-from:furlong win-by:0.5

    """
}

test "a race is unchanged by a lead and a margin that are dropped" with scenarios {
  view = each("live", "highlights", "commentary", "motors")
  request = "-s 7 -o 3,1,4,2,6,5 -t 0s -v {view} late-charge:3 breakaway:6"
  dropped = [
    "leads-from:start, because it clashes with late-charge:3",
    "win-by:2, because it clashes with photo-finish",
  ]
  expect printed("{request} leads-from:start photo-finish win-by:2", dropped)
    == printed("{request} photo-finish")
}
