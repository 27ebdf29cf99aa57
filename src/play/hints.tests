// What a hint joins, brings along and cuts.
import server/scenarios
import ../main { with_tool }
import ./helpers { expect_transcript, replies }

test "a hint's tie can't be cut" with scenarios {
  with_tool(() => expect_transcript("""
    > hint
    Hint: strip 9 joins on to the right of strip 1.
      1 = 9   2   3   4   5   6   7   8
    > 3 9
      2   3   1 = 9   4   5   6   7   8
    > untie 1 9
    There's no + there to cut.
    > tie 1 9 4
      2   3   1 = 9 + 4   5   6   7   8
    > swap 1 4
    The piece 1=9+4 is tied, and moves only as a whole.
    > untie 1
      2   3   1 = 9   4   5   6   7   8
    > untie all
    There's no + there to cut.
    """))
}

test "a hint doesn't take back an earlier one" with scenarios {
  with_tool(() => {
    // The two Os are twins, and the Y can be joined to either.
    said = replies("--seed 14159 --strips 11", ["friend", "I love you"] + List.filled(7, "hint"))
    hints = said.filter(reply => reply.starts_with("Hint:"))
    for earlier, reply in hints { expect reply.count("=") == earlier + 1 }
    expect hints[hints.size - 1].contains("Restored")
  })
}

test "a hint cuts the ties that are in its way" with scenarios {
  with_tool(() => expect_transcript("""
    > tie 1 4
      1 + 4   2   3   5   6   7   8   9
    > tie 3 9 2
      1 + 4   3 + 9 + 2   5   6   7   8
    > hint
    Hint: strip 9 joins on to the right of strip 1.
    It cut your tie between strips 1 and 4.
    It cut your tie between strips 3 and 9.
      1 = 9 + 2   4   3   5   6   7   8
    > hint
    Hint: strip 5 joins on to the right of strip 9.
    It cut your tie between strips 9 and 2.
      1 = 9 = 5   2   4   3   6   7   8
    """))
}

test "a hint cuts a wrong tie that would bring its partner along, and reveal drops the rest"
    with scenarios {
  with_tool(() => expect_transcript("""
    > tie 9 5 3 1
      2   4   6   7   8   9 + 5 + 3 + 1
    > hint
    Hint: strip 9 joins on to the right of strip 1.
    It cut your tie between strips 5 and 3.
      2   4   6   7   8   3 + 1 = 9 + 5
    > reveal
      1   9   5   7   2   6   4   8   3
    It said:
        The general took the credit, but the mules carried the war.
    Type new, friend or quit.
    """))
}

test "a hint brings along ties and right joins, link by link" with scenarios {
  with_tool(() => expect_transcript("""
    > tie 9 4
      1   2   3   5   6   7   8   9 + 4
    > tie 8 2
      1   3   5   6   7   8 + 2   9 + 4
    > 4 8
      1   3   5   6   7   9 + 4   8 + 2
    > hint
    Hint: strip 9 joins on to the right of strip 1.
      1 = 9 + 4   8 + 2   3   5   6   7
    """))
}

test "a hint keeps right ties on a stone with twins, ahead of a pair that isn't tied"
    with scenarios {
  transcript = """
    > tie 8 2
      1   3   4   5   6   7   8 + 2   9  10  11  12  13  14  15  16  17  18
    > tie 14 17
      1   3   4   5   6   7   8 + 2   9  10  11  12  13  14 +17  15  16  18
    > hint
    Hint: strip 16 joins on to the right of strip 4.
      1   3   4 =16   5   6   7   8 + 2   9  10  11  12  13  14 +17  15  18
    > hint
    Hint: strip 6 joins on to the right of strip 16.
      1   3   4 =16 = 6   7   5   8 + 2   9  10  11  12  13  14 +17  15  18
    > hint
    Hint: strip 9 joins on to the right of strip 7.
      1   3   4 =16 = 6   7 = 9   5   8 + 2  10  11  12  13  14 +17  15  18
    """
  with_tool(() => expect_transcript(transcript, "--seed 1127 --strips 18"))
}

test "a hint keeps a long right run, though a twin of its start has a =" with scenarios {
  transcript = """
    > hint
    Hint: strip 2 joins on to the right of strip 17.
      1   3   4   5   6   7   8   9  10  11  12  13  14  15  16  17 = 2
    > tie 5 15 7 14 1 4 10 3
      5 +15 + 7 +14 + 1 + 4 +10 + 3   6   8   9  11  12  13  16  17 = 2
    > tie 9 8
      5 +15 + 7 +14 + 1 + 4 +10 + 3   6   9 + 8  11  12  13  16  17 = 2
    > hint
    Hint: strip 9 joins on to the right of strip 3.
      5 +15 + 7 +14 + 1 + 4 +10 + 3 = 9 + 8   6  11  12  13  16  17 = 2
    """
  with_tool(
    () => expect_transcript(transcript, "--seed 1433 --strips 17", friend: "the cat sat on the mat")
  )
}

test "a hint keeps a long right run beside a wrong tie" with scenarios {
  transcript = """
    > hint
    Hint: strip 2 joins on to the right of strip 17.
      1   3   4   5   6   7   8   9  10  11  12  13  14  15  16  17 = 2
    > tie 5 15 7 14 1 4 10 3
      5 +15 + 7 +14 + 1 + 4 +10 + 3   6   8   9  11  12  13  16  17 = 2
    > tie 9 8
      5 +15 + 7 +14 + 1 + 4 +10 + 3   6   9 + 8  11  12  13  16  17 = 2
    > tie 6 11
      5 +15 + 7 +14 + 1 + 4 +10 + 3   6 +11   9 + 8  12  13  16  17 = 2
    > hint
    Hint: strip 9 joins on to the right of strip 3.
      5 +15 + 7 +14 + 1 + 4 +10 + 3 = 9 + 8  12   6 +11  13  16  17 = 2
    """
  with_tool(
    () => expect_transcript(transcript, "--seed 1433 --strips 17", friend: "the cat sat on the mat")
  )
}

test "a hint keeps ties that only fit together in one way" with scenarios {
  transcript = """
    > tie 2 5
      1   2 + 5   3   4   6   7   8   9  10  11
    > tie 3 7 4
      1   2 + 5   3 + 7 + 4   6   8   9  10  11
    > tie 11 8
      1   2 + 5   3 + 7 + 4   6   9  10  11 + 8
    > tie 10 6 9
      1   2 + 5   3 + 7 + 4  10 + 6 + 9  11 + 8
    > hint
    Hint: strip 1 joins on to the right of strip 5.
      2 + 5 = 1   3 + 7 + 4  10 + 6 + 9  11 + 8
    > hint
    Hint: strip 11 joins on to the right of strip 4.
      2 + 5 = 1   3 + 7 + 4 =11 + 8  10 + 6 + 9
    Restored, in 4 moves with 2 hints!
        abracadabra
    Type new, friend or quit.
    """
  with_tool(() => expect_transcript(transcript, "--seed 1 --strips 11", friend: "abracadabra"))
}

test "a hint doesn't cut up the only run that's tied" with scenarios {
  with_tool(() => {
    opening: List<Str> = ["friend", "the cat sat on the mat", "hint", "tie 5 15 7 14 1 4 10 3"]
    said = replies("--seed 1433 --strips 17", opening + ["hint", "show"])
    expect said[4].starts_with("Hint:") and said[4].contains("5 +15 + 7 +14 + 1 + 4 +10 + 3")
    expect not said[4].contains("It cut")
  })
}

test "hints put the strips in order, give no worn letter, and then aren't counted" with scenarios {
  with_tool(() => expect_transcript("""
    > hint
    Hint: strip 9 joins on to the right of strip 1.
      1 = 9   2   3   4   5   6   7   8
    Reading: THEAEENGRTT??OLKECRETTUDBIT?EUSMHLCARRDWHITEERA
    > hint
    Hint: strip 5 joins on to the right of strip 9.
      1 = 9 = 5   2   3   4   6   7   8
    Reading: THEEAENGRTT?OLK?ECREDTTUBIT?EUMHLSCARRIDWHTEERA
    > hint
    Hint: strip 7 joins on to the right of strip 5.
      1 = 9 = 5 = 7   2   3   4   6   8
    Reading: THEGEAENRT?OLKT?ECREDITTUBT?UMHLESCARRIEDWHTERA
    > hint
    Hint: strip 6 joins on to the right of strip 2.
      1 = 9 = 5 = 7   2 = 6   3   4   8
    Reading: THEGENAERTOL?KT?ECREDITBTUT?MHULESCARRIEDTWHERA
    > hint
    Hint: strip 4 joins on to the right of strip 6.
      1 = 9 = 5 = 7   2 = 6 = 4   8   3
    Reading: THEGENERALTO?KT?ECREDITBUTTH?MULESCARRIEDTHEWAR
    > hint
    No strips are left to join. Only a worn letter is missing or wrong.
      1 = 9 = 5 = 7   2 = 6 = 4   8   3
    Reading: THEGENERALTO?KT?ECREDITBUTTH?MULESCARRIEDTHEWAR
    > hint
    No strips are left to join. Only a worn letter is missing or wrong.
      1 = 9 = 5 = 7   2 = 6 = 4   8   3
    Reading: THEGENERALTO?KT?ECREDITBUTTH?MULESCARRIEDTHEWAR
    > hint
    No strips are left to join. Only a worn letter is missing or wrong.
      1 = 9 = 5 = 7   2 = 6 = 4   8   3
    Reading: THEGENERALTO?KT?ECREDITBUTTH?MULESCARRIEDTHEWAR
    > fill 5 h
      1 = 9 = 5 = 7   2 = 6 = 4   8   3
    Reading: THEGENERALTO?KThECREDITBUTTH?MULESCARRIEDTHEWAR
    > fill 6 o
      1 = 9 = 5 = 7   2 = 6 = 4   8   3
    Reading: THEGENERALTOoKThECREDITBUTTH?MULESCARRIEDTHEWAR
    > fill 8 e
      1 = 9 = 5 = 7   2 = 6 = 4   8   3
    Reading: THEGENERALTOoKThECREDITBUTTHeMULESCARRIEDTHEWAR
    Restored, in 0 moves with 5 hints!
        The general took the credit, but the mules carried the war.
    Type new, friend or quit.
    """))
}
