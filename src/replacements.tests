// What scripts print when a validator is replaced.
import ./playback { play }
import ./script { parse }
import ./transcripts { expect_transcript }

test "a replacement gets a stalled campaign going again" {
  script = """
    # Two machines are down, and a new one gets the campaign going again.
    players 2
    cut V1
    Ann crafts ann-1 with ann-forge v1
    cut V2
    Ann gives ann-1 v1 to Bo
    close
    replace V1
    Ann gives ann-1 v1 to Bo
    close
    """

  expected = """
    4: Ann crafts ann-1 with ann-forge v1: final, endorsed by V2 V3 V4 V5 V6
      V1: cut off
    6: Ann gives ann-1 v1 to Bo: short, endorsed by V3 V4 V5 V6
      V1 V2: cut off
    7: too few to close
    8: V1 is replaced
    9: Ann gives ann-1 v1 to Bo: final, endorsed by V1 V3 V4 V5 V6
      V2: cut off
    10: season 1 closes
      line 4 kept, left out by V1
      line 6 kept, left out by nobody
    end: season 2 closes

    Pieces
      ann-forge: owned by Ann
        v1   at the start          dealt to Ann
        v2   season 1, line 4      Ann crafts ann-1 with ann-forge v1
      ann-1: owned by Bo, strength 1
        v1   season 1, line 4      Ann crafts ann-1 with ann-forge v1
        v2   season 1, line 9      Ann gives ann-1 v1 to Bo
      bo-forge: owned by Bo
        v1   at the start          dealt to Bo

    No freezes

    Audit passed
    """

  expect_transcript(script, expected)
}

test "a replaced liar stops lying" {
  script = """
    players 2
    liar V3
    Ann crafts ann-1 with ann-forge v1
    Bo gives ann-1 v1 to Ann
    close
    replace V3
    Bo gives ann-1 v1 to Ann
    Ann crafts ann-1 with ann-forge v1
    Ann gives ann-1 v1 to Bo
    """

  expected = """
    3: Ann crafts ann-1 with ann-forge v1: final, endorsed by V1 V2 V3 V4 V5 V6
    4: Bo gives ann-1 v1 to Ann: short, endorsed by V3
      V1 V2 V4 V5 V6: ann-1 v1 is Ann's
    5: season 1 closes
      line 3 kept, left out by V3
      line 4 dropped, left out by V1 V2 V3 V4 V5 V6
    6: V3 is replaced
    7: Bo gives ann-1 v1 to Ann: short, endorsed by nobody
      V1 V2 V3 V4 V5 V6: ann-1 v1 is Ann's
    8: Ann crafts ann-1 with ann-forge v1: short, endorsed by nobody
      V1 V2 V3 V4 V5 V6: ann-forge v1 is spent
    9: Ann gives ann-1 v1 to Bo: final, endorsed by V1 V2 V3 V4 V5 V6
    end: season 2 closes
      line 7 dropped, left out by V1 V2 V3 V4 V5 V6
      line 8 dropped, left out by V1 V2 V3 V4 V5 V6
      line 9 kept, left out by nobody

    Pieces
      ann-forge: owned by Ann
        v1   at the start          dealt to Ann
        v2   season 1, line 3      Ann crafts ann-1 with ann-forge v1
      ann-1: owned by Bo, strength 1
        v1   season 1, line 3      Ann crafts ann-1 with ann-forge v1
        v2   season 2, line 9      Ann gives ann-1 v1 to Bo
      bo-forge: owned by Bo
        v1   at the start          dealt to Bo

    No freezes

    Audit passed
    """

  expect_transcript(script, expected)
}

test "a replacement isn't given a hidden certificate" {
  script = """
    players 3
    cut V6
    Ann crafts ann-1 with ann-forge v1, hidden
    close
    Ann crafts ann-2 with ann-forge v2
    Ann gives ann-1 v1 to Bo, hidden
    replace V6
    Bo gives ann-1 v2 to Cy, shown to V6
    Ann crafts ann-2 with ann-forge v2, shown to V6
    Ann gives ann-2 v1 to Cy
    """

  expected = """
    3: Ann crafts ann-1 with ann-forge v1: final, endorsed by V1 V2 V3 V4 V5
      V6: cut off
    4: season 1 closes
      line 3 kept, left out by nobody
    5: Ann crafts ann-2 with ann-forge v2: final, endorsed by V1 V2 V3 V4 V5
      V6: cut off
    6: Ann gives ann-1 v1 to Bo: final, endorsed by V1 V2 V3 V4 V5
      V6: cut off
    7: V6 is replaced
    8: Bo gives ann-1 v2 to Cy: short, endorsed by nobody
      V6: ann-1 v2 is unknown
    9: Ann crafts ann-2 with ann-forge v2: final, endorsed by V1 V2 V3 V4 V5
      V6: ann-forge v2 is spent
    10: Ann gives ann-2 v1 to Cy: final, endorsed by V1 V2 V3 V4 V5 V6
    end: season 2 closes
      line 5 kept, left out by V6
      line 6 kept, left out by V6
      line 8 dropped, left out by V1 V2 V3 V4 V5 V6
      line 10 kept, left out by nobody

    Pieces
      ann-forge: owned by Ann
        v1   at the start          dealt to Ann
        v2   season 1, line 3      Ann crafts ann-1 with ann-forge v1 (no certificate sent)
        v3   season 2, line 5      Ann crafts ann-2 with ann-forge v2
      ann-1: owned by Bo, strength 1
        v1   season 1, line 3      Ann crafts ann-1 with ann-forge v1 (no certificate sent)
        v2   season 2, line 6      Ann gives ann-1 v1 to Bo (no certificate sent)
      ann-2: owned by Cy, strength 1
        v1   season 2, line 5      Ann crafts ann-2 with ann-forge v2
        v2   season 2, line 10     Ann gives ann-2 v1 to Cy
      bo-forge: owned by Bo
        v1   at the start          dealt to Bo
      cy-forge: owned by Cy
        v1   at the start          dealt to Cy

    No freezes

    Audit passed
    """

  expect_transcript(script, expected)
}

test "the same requests freeze a piece beside a liar, and not once it has gone" {
  script = """
    # The same two requests freeze the forge beside a liar, and not once it has gone.
    players 2
    liar V6
    Ann crafts ann-1 with ann-forge v1, shown to V1 V2
    Ann gives ann-forge v1 to Bo, shown to V3
    close
    replace V6
    Ann crafts ann-1 with ann-forge v1, shown to V1 V2
    Ann gives ann-forge v1 to Bo, shown to V3
    Ann crafts ann-1 with ann-forge v1
    """

  expected = """
    4: Ann crafts ann-1 with ann-forge v1: short, endorsed by V1 V2
    5: Ann gives ann-forge v1 to Bo: short, endorsed by V3
      frozen: ann-forge v1
    6: season 1 closes
      line 4 dropped, left out by V3 V4 V5 V6
      line 5 dropped, left out by V1 V2 V4 V5 V6
    7: V6 is replaced
    8: Ann crafts ann-1 with ann-forge v1: short, endorsed by V1 V2
    9: Ann gives ann-forge v1 to Bo: short, endorsed by V3
    10: Ann crafts ann-1 with ann-forge v1: final, endorsed by V1 V2 V4 V5 V6
      V3: rival on line 9
    end: season 2 closes
      line 8 kept, left out by V3
      line 9 dropped, left out by V1 V2 V4 V5 V6

    Pieces
      ann-forge: owned by Ann
        v1   at the start          dealt to Ann
             season 1              frozen, then freed by the checkpoint
        v2   season 2, line 10     Ann crafts ann-1 with ann-forge v1
      ann-1: owned by Ann, strength 1
        v1   season 2, line 10     Ann crafts ann-1 with ann-forge v1
      bo-forge: owned by Bo
        v1   at the start          dealt to Bo

    Freezes
      season 1: ann-forge v1 (freed)
        dropped  Ann crafts ann-1 with ann-forge v1, endorsed by V1 V2
        dropped  Ann gives ann-forge v1 to Bo, endorsed by V3

    Audit passed
    """

  expect_transcript(script, expected)
}

test "a seat can be replaced again, and its new validator can be cut" {
  script = """
    validators 11
    players 2
    liar V11
    replace V2
    replace V2
    Bo crafts bo-1 with bo-forge v1
    close
    replace V10
    cut V10
    Bo gives bo-1 v1 to Ann
    close
    join V10
    Ann gives bo-1 v2 to Bo, shown to V10 V11
    """

  expected = """
    4: V2 is replaced
    5: V2 is replaced
    6: Bo crafts bo-1 with bo-forge v1: final, endorsed by V1 V2 V3 V4 V5 V6 V7 V8 V9 V10 V11
    7: season 1 closes
      line 6 kept, left out by V11
    8: V10 is replaced
    10: Bo gives bo-1 v1 to Ann: final, endorsed by V1 V2 V3 V4 V5 V6 V7 V8 V9 V11
      V10: cut off
    11: season 2 closes
      line 10 kept, left out by V11
    13: Ann gives bo-1 v2 to Bo: short, endorsed by V10 V11
    end: season 3 closes
      line 13 dropped, left out by V1 V2 V3 V4 V5 V6 V7 V8 V9 V11

    Pieces
      ann-forge: owned by Ann
        v1   at the start          dealt to Ann
      bo-forge: owned by Bo
        v1   at the start          dealt to Bo
        v2   season 1, line 6      Bo crafts bo-1 with bo-forge v1
      bo-1: owned by Ann, strength 1
        v1   season 1, line 6      Bo crafts bo-1 with bo-forge v1
        v2   season 2, line 10     Bo gives bo-1 v1 to Ann

    No freezes

    Audit passed
    """

  expect_transcript(script, expected)
}

// If the new V2 forgot the craft, three reports would leave it out, and line 6 would be final too.
test "a replacement reports what the old validator endorsed, so a hidden action is kept" {
  script = """
    players 2
    liar V6
    Ann crafts ann-1 with ann-forge v1, shown to V2 V3 V4 V5 V6, hidden
    replace V2
    close
    Ann gives ann-forge v1 to Bo
    """

  expect play(parse(script)).lines[..6] == [
    "3: Ann crafts ann-1 with ann-forge v1: final, endorsed by V2 V3 V4 V5 V6",
    "4: V2 is replaced",
    "5: season 1 closes",
    "  line 3 kept, left out by V1 V6",
    "6: Ann gives ann-forge v1 to Bo: short, endorsed by V6",
    "  V1 V2 V3 V4 V5: ann-forge v1 is spent",
  ]
}

test "a cut validator's endorsement binds its replacement" {
  script = """
    # A cut validator's endorsement binds its replacement.
    players 3
    Ann gives ann-forge v1 to Bo, shown to V1 V2 V3 V4
    cut V1
    replace V1
    Ann gives ann-forge v1 to Cy, shown to V1
    replace V2
    close
    """

  expected = """
    3: Ann gives ann-forge v1 to Bo: short, endorsed by V1 V2 V3 V4
    5: V1 is replaced
    6: Ann gives ann-forge v1 to Cy: short, endorsed by nobody
      V1: rival on line 3
    7: V2 is replaced
    8: season 1 closes
      line 3 kept, left out by V5 V6
      line 6 dropped, left out by V1 V2 V3 V4 V5 V6
    end: season 2 closes

    Pieces
      ann-forge: owned by Bo
        v1   at the start          dealt to Ann
        v2   season 1, checkpoint  Ann gives ann-forge v1 to Bo
      bo-forge: owned by Bo
        v1   at the start          dealt to Bo
      cy-forge: owned by Cy
        v1   at the start          dealt to Cy

    No freezes

    Audit passed
    """

  expect_transcript(script, expected)
}

test "each season's freezes are listed by who was honest as it ended" {
  script = """
    # The same two requests in three seasons. The liar is replaced during the second.
    players 3
    liar V6
    Ann gives ann-forge v1 to Bo, shown to V1 V2
    Ann gives ann-forge v1 to Cy, shown to V3 V6
    close
    Ann gives ann-forge v1 to Bo, shown to V1 V2
    Ann gives ann-forge v1 to Cy, shown to V3 V6
    replace V6
    Ann gives ann-forge v1 to Cy, shown to V3
    close
    Ann gives ann-forge v1 to Bo, shown to V1 V2
    Ann gives ann-forge v1 to Cy, shown to V3 V6
    """

  expected = """
    4: Ann gives ann-forge v1 to Bo: short, endorsed by V1 V2
    5: Ann gives ann-forge v1 to Cy: short, endorsed by V3 V6
      frozen: ann-forge v1
    6: season 1 closes
      line 4 dropped, left out by V3 V4 V5 V6
      line 5 dropped, left out by V1 V2 V4 V5 V6
    7: Ann gives ann-forge v1 to Bo: short, endorsed by V1 V2
    8: Ann gives ann-forge v1 to Cy: short, endorsed by V3 V6
      frozen: ann-forge v1
    9: V6 is replaced
    10: Ann gives ann-forge v1 to Cy: short, endorsed by V3 V6
    11: season 2 closes
      line 7 dropped, left out by V3 V4 V5 V6
      line 8 dropped, left out by V1 V2 V4 V5 V6
    12: Ann gives ann-forge v1 to Bo: short, endorsed by V1 V2
    13: Ann gives ann-forge v1 to Cy: short, endorsed by V3 V6
      frozen: ann-forge v1
    end: season 3 closes
      line 12 dropped, left out by V3 V4 V5 V6
      line 13 dropped, left out by V1 V2 V4 V5

    Pieces
      ann-forge: owned by Ann
        v1   at the start          dealt to Ann
             season 1              frozen, then freed by the checkpoint
             season 3              frozen, then freed by the checkpoint
      bo-forge: owned by Bo
        v1   at the start          dealt to Bo
      cy-forge: owned by Cy
        v1   at the start          dealt to Cy

    Freezes
      season 1: ann-forge v1 (freed)
        dropped  Ann gives ann-forge v1 to Bo, endorsed by V1 V2
        dropped  Ann gives ann-forge v1 to Cy, endorsed by V3 V6
      season 3: ann-forge v1 (freed)
        dropped  Ann gives ann-forge v1 to Bo, endorsed by V1 V2
        dropped  Ann gives ann-forge v1 to Cy, endorsed by V3 V6

    Audit passed
    """

  expect_transcript(script, expected)
}
