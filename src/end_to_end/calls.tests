// The commentary of some chosen races, word for word. These also hold each seed to its race.
import server/scenarios
import ../main { calls, has_empty_lines, printed }

test "the calls of a race with no moments" with scenarios {
  expect calls("-s 2 -o 2,3,1") == """
      0  They're under starter's orders...
      1  And they're off!
     15  Lodestone (#2) takes the lead.
     51  Lodestone (#2) sets the pace.
     87  Lodestone (#2) shows the way.
    123  Lodestone (#2) still leads.
    142  Tin Lizzie (#1) and Lodestone (#2) are neck and neck!
    149  Tin Lizzie (#1) shows in front.
    176  Tin Lizzie (#1) and Lodestone (#2) are neck and neck!
    186  Lodestone (#2) goes on.
    222  Lodestone (#2) still leads.
    258  It's Lodestone (#2) in front, with the post to come!
    265  Lodestone (#2) and Clockwork (#3) are neck and neck!
    279  Clockwork (#3) hits the front!
    300  A photo finish! Lodestone (#2) wins by a nose!
    """
}

test "the calls of a race with a breakaway, a late charge and a photo finish" with scenarios {
  expect calls("-s 7 -o 3,1,4,2,6,5 late-charge:3 breakaway:6 photo-finish") == """
      0  They're under starter's orders...
      1  And they're off!
     15  Clockwork (#3) takes the lead.
     51  Clockwork (#3) sets the pace.
     87  Clockwork (#3) shows the way.
    103  Clockwork (#3) and Dynamo (#6) are neck and neck!
    117  Dynamo (#6) takes the lead.
    153  Dynamo (#6) has broken away from the field!
    181  Dynamo (#6) shows the way.
    193  Lodestone (#2) goes on.
    225  There's nothing between them up front!
    233  Brass Tacks (#5) takes the lead.
    250  From dead last, here comes Clockwork (#3) with a late charge!
    264  Penny Drop (#4) hits the front!
    300  A photo finish! Clockwork (#3) wins by a nose!
    """
}

test "the calls of a race with a duel and a charge to a minor place" with scenarios {
  expect calls("-s 436 -o 1,2,8,5,7,6,3,4 duel:1,7 late-charge:3") == """
      0  They're under starter's orders...
      1  And they're off!
     15  Clockwork (#3) and Penny Drop (#4) are neck and neck!
     51  Clockwork (#3) and Penny Drop (#4) are neck and neck!
     64  Tin Lizzie (#1) and Clockwork (#3) are neck and neck!
    100  Tin Lizzie (#1) and Clockwork (#3) are neck and neck!
    112  Tin Lizzie (#1) takes the lead.
    148  Tin Lizzie (#1) sets the pace.
    162  Tin Lizzie (#1) and Velvet Turf (#7) are neck and neck!
    195  What a duel! Tin Lizzie (#1) and Velvet Turf (#7) fight it out!
    214  Tin Lizzie (#1) goes on.
    224  Tin Lizzie (#1) takes the lead.
    250  From dead last, here comes Clockwork (#3) with a late charge!
    264  Tin Lizzie (#1) and Last Token (#8) are neck and neck!
    271  Tin Lizzie (#1) and Lodestone (#2) are neck and neck!
    281  Lodestone (#2) hits the front!
    300  Tin Lizzie (#1) wins by a neck!
    """
}

test "the calls of a race with three stumbles in a row" with scenarios {
  request = "-s 5 -o 2,4,1,3 fast-start:4 stumble:1 stumble:2 stumble:3 late-charge:3"
  expect calls(request, dropped: ["late-charge:3, because that horse has to finish last"]) == """
      0  They're under starter's orders...
      1  And they're off!
     15  Penny Drop (#4) takes the lead.
     40  A flying start, and Penny Drop (#4) has the early lead!
     55  Oh! Tin Lizzie (#1) stumbles!
     62  Oh! Lodestone (#2) stumbles!
     69  Oh! Clockwork (#3) stumbles!
    105  Penny Drop (#4) shows the way.
    141  Penny Drop (#4) still leads.
    177  Penny Drop (#4) sets the pace.
    198  Lodestone (#2) goes on.
    237  Tin Lizzie (#1) and Lodestone (#2) are neck and neck!
    247  Tin Lizzie (#1) takes the lead.
    266  There's nothing between them up front!
    280  Lodestone (#2) and Penny Drop (#4) are neck and neck!
    300  Lodestone (#2) wins by a neck!
    """
}

test "the calls of a full field with a late charge and a photo finish" with scenarios {
  expect printed("-s 47 -o 8,2,5,1,7,3,4,6 -v commentary late-charge:7 photo-finish") == """
      0  They're under starter's orders...
      1  And they're off!
     15  Lodestone (#2) takes the lead.
     47  Velvet Turf (#7) shows in front.
     83  Velvet Turf (#7) shows the way.
    119  Velvet Turf (#7) still leads.
    141  Clockwork (#3) and Velvet Turf (#7) are neck and neck!
    153  Clockwork (#3) shows in front.
    189  Clockwork (#3) shows the way.
    221  Penny Drop (#4) takes the lead.
    250  From dead last, here comes Velvet Turf (#7) with a late charge!
    264  Last Token (#8) hits the front!
    275  Lodestone (#2) and Last Token (#8) are neck and neck!
    282  Lodestone (#2) hits the front!
    300  A photo finish! Last Token (#8) wins by a nose!
    Result:
      1. Last Token (#8)
      2. Lodestone (#2)
      3. Brass Tacks (#5)
      4. Tin Lizzie (#1)
      5. Velvet Turf (#7)
      6. Clockwork (#3)
      7. Penny Drop (#4)
      8. Dynamo (#6)

    """
}

test "the calls of a race with a negative seed, a lead from halfway and a margin" with scenarios {
  output = printed(
    "--seed=-12 -o 2,5,1,4,3 -v commentary -p fast-start:4 stumble:2 leads-from:halfway late-charge:1 win-by:2"
  )
  expect output == """
      0  They're under starter's orders...
      1  And they're off!
     15  Penny Drop (#4) takes the lead.
     40  A flying start, and Penny Drop (#4) has the early lead!
     62  Oh! Lodestone (#2) stumbles!
     94  Tin Lizzie (#1) and Penny Drop (#4) are neck and neck!
    108  Tin Lizzie (#1) takes the lead.
    144  Tin Lizzie (#1) and Lodestone (#2) are neck and neck!
    152  Lodestone (#2) shows in front.
    188  Lodestone (#2) shows the way.
    224  Lodestone (#2) still leads.
    250  From dead last, here comes Tin Lizzie (#1) with a late charge!
    286  It's Lodestone (#2) in front, with the post to come!
    300  Lodestone (#2) wins by two lengths!
    307  Brass Tacks (#5) takes second place.
    Result:
      1. Lodestone (#2)
      2. Brass Tacks (#5)
      3. Tin Lizzie (#1)
      4. Penny Drop (#4)
      5. Clockwork (#3)

    """
}

test "calls that would flash past aren't made" with scenarios {
  expect calls(has_empty_lines) == """
      0  They're under starter's orders...
      1  And they're off!
     15  Tin Lizzie (#1) takes the lead.
     41  There's nothing between them up front!
     55  Lodestone (#2) shows in front.
     91  Lodestone (#2) shows the way.
    118  Lodestone (#2) and Clockwork (#3) are neck and neck!
    126  Clockwork (#3) takes the lead.
    153  Clockwork (#3) has broken away from the field!
    186  There's nothing between them up front!
    205  Clockwork (#3) and Brass Tacks (#5) are neck and neck!
    221  There's nothing between them up front!
    235  Penny Drop (#4) and Brass Tacks (#5) are neck and neck!
    247  Penny Drop (#4) takes the lead.
    267  Penny Drop (#4) and Brass Tacks (#5) are neck and neck!
    280  Brass Tacks (#5) hits the front!
    300  Penny Drop (#4) wins by half a length!
    """
}
