// What scripts print for requests, cuts and closes.
import ./transcripts { expect_transcript }

test "each kind of refusal has its reason" {
  script = """
    # Some good moves, and some that every validator refuses.
    players 2

    Ann crafts ann-1 with ann-forge v1
    Ann crafts ann-2 with ann-forge v2, shown to V6 V1 V2 V3 V4
    Ann combines ann-1 v1 + ann-1 v1
    Ann combines ann-2 v1 + ann-1 v1
    Bo gives ann-2 v2 to Ann
    Ann gives ann-2 v2 + ann-1 v1 to Bo
    Ann gives ann-2 v3 to Bo
    Ann gives ann-2 v2 to Bo
    """

  expected = """
    4: Ann crafts ann-1 with ann-forge v1: final, endorsed by V1 V2 V3 V4 V5 V6
    5: Ann crafts ann-2 with ann-forge v2: final, endorsed by V1 V2 V3 V4 V6
    6: Ann combines ann-1 v1 + ann-1 v1: short, endorsed by nobody
      V1 V2 V3 V4 V5 V6: illegal move
    7: Ann combines ann-2 v1 + ann-1 v1: final, endorsed by V1 V2 V3 V4 V5 V6
    8: Bo gives ann-2 v2 to Ann: short, endorsed by nobody
      V1 V2 V3 V4 V5 V6: ann-2 v2 is Ann's
    9: Ann gives ann-2 v2 + ann-1 v1 to Bo: short, endorsed by nobody
      V1 V2 V3 V4 V5 V6: ann-1 v1 is spent
    10: Ann gives ann-2 v3 to Bo: short, endorsed by nobody
      V1 V2 V3 V4 V5 V6: ann-2 v3 is unknown
    11: Ann gives ann-2 v2 to Bo: final, endorsed by V1 V2 V3 V4 V5 V6
    end: season 1 closes
      line 4 kept, left out by nobody
      line 5 kept, left out by V5
      line 6 dropped, left out by V1 V2 V3 V4 V5 V6
      line 7 kept, left out by nobody
      line 8 dropped, left out by V1 V2 V3 V4 V5 V6
      line 9 dropped, left out by V1 V2 V3 V4 V5 V6
      line 10 dropped, left out by V1 V2 V3 V4 V5 V6
      line 11 kept, left out by nobody

    Pieces
      ann-forge: owned by Ann
        v1   at the start          dealt to Ann
        v2   season 1, line 4      Ann crafts ann-1 with ann-forge v1
        v3   season 1, line 5      Ann crafts ann-2 with ann-forge v2
      ann-1: now part of ann-2
        v1   season 1, line 4      Ann crafts ann-1 with ann-forge v1
        end  season 1, line 7      Ann combines ann-2 v1 + ann-1 v1
      ann-2: owned by Bo, strength 2
        v1   season 1, line 5      Ann crafts ann-2 with ann-forge v2
        v2   season 1, line 7      Ann combines ann-2 v1 + ann-1 v1
        v3   season 1, line 11     Ann gives ann-2 v2 to Bo
      bo-forge: owned by Bo
        v1   at the start          dealt to Bo

    No freezes

    Audit passed
    """

  expect_transcript(script, expected)
}

test "a split freezes a piece until the season closes" {
  script = """
    players 3
    Ann crafts ann-1 with ann-forge v1
    Ann gives ann-1 v1 to Bo, shown to V1 V2 V3
    Ann gives ann-1 v1 to Cy
    close
    Ann gives ann-1 v1 to Cy
    """

  expected = """
    2: Ann crafts ann-1 with ann-forge v1: final, endorsed by V1 V2 V3 V4 V5 V6
    3: Ann gives ann-1 v1 to Bo: short, endorsed by V1 V2 V3
    4: Ann gives ann-1 v1 to Cy: short, endorsed by V4 V5 V6
      V1 V2 V3: rival on line 3
      frozen: ann-1 v1
    5: season 1 closes
      line 2 kept, left out by nobody
      line 3 dropped, left out by V4 V5 V6
      line 4 dropped, left out by V1 V2 V3
    6: Ann gives ann-1 v1 to Cy: final, endorsed by V1 V2 V3 V4 V5 V6
    end: season 2 closes
      line 6 kept, left out by nobody

    Pieces
      ann-forge: owned by Ann
        v1   at the start          dealt to Ann
        v2   season 1, line 2      Ann crafts ann-1 with ann-forge v1
      ann-1: owned by Cy, strength 1
        v1   season 1, line 2      Ann crafts ann-1 with ann-forge v1
             season 1              frozen, then freed by the checkpoint
        v2   season 2, line 6      Ann gives ann-1 v1 to Cy
      bo-forge: owned by Bo
        v1   at the start          dealt to Bo
      cy-forge: owned by Cy
        v1   at the start          dealt to Cy

    Freezes
      season 1: ann-1 v1 (freed)
        dropped  Ann gives ann-1 v1 to Bo, endorsed by V1 V2 V3
        dropped  Ann gives ann-1 v1 to Cy, endorsed by V4 V5 V6

    Audit passed
    """

  expect_transcript(script, expected)
}

test "a hidden gift is kept, despite the liar and a cut endorser" {
  script = """
    # The liar helps Ann hide a gift, and one of its honest endorsers is away at the close.
    liar V2
    players 3
    Ann crafts ann-1 with ann-forge v1
    Ann gives ann-1 v1 to Bo, shown to V1 V2 V3 V4 V5, hidden
    Bo gives ann-1 v2 to Cy
    Ann gives ann-1 v1 to Cy
    cut V3
    close
    Ann gives ann-1 v1 to Cy
    Bo gives ann-1 v2 to Cy
    """

  expected = """
    4: Ann crafts ann-1 with ann-forge v1: final, endorsed by V1 V2 V3 V4 V5 V6
    5: Ann gives ann-1 v1 to Bo: final, endorsed by V1 V2 V3 V4 V5
    6: Bo gives ann-1 v2 to Cy: short, endorsed by V2
      V1 V3 V4 V5 V6: ann-1 v2 is unknown
    7: Ann gives ann-1 v1 to Cy: short, endorsed by V2 V6
      V1 V3 V4 V5: rival on line 5
    9: season 1 closes
      line 4 kept, left out by V2
      line 5 kept, left out by V2 V6
      line 6 dropped, left out by V1 V2 V4 V5 V6
      line 7 dropped, left out by V1 V2 V4 V5
    10: Ann gives ann-1 v1 to Cy: short, endorsed by V2
      V1 V4 V5 V6: ann-1 v1 is spent
      V3: cut off
    11: Bo gives ann-1 v2 to Cy: final, endorsed by V1 V2 V4 V5 V6
      V3: cut off
    end: season 2 closes
      line 10 dropped, left out by V1 V2 V3 V4 V5 V6
      line 11 kept, left out by V2 V3

    Pieces
      ann-forge: owned by Ann
        v1   at the start          dealt to Ann
        v2   season 1, line 4      Ann crafts ann-1 with ann-forge v1
      ann-1: owned by Cy, strength 1
        v1   season 1, line 4      Ann crafts ann-1 with ann-forge v1
        v2   season 1, line 5      Ann gives ann-1 v1 to Bo (no certificate sent)
        v3   season 2, line 11     Bo gives ann-1 v2 to Cy
      bo-forge: owned by Bo
        v1   at the start          dealt to Bo
      cy-forge: owned by Cy
        v1   at the start          dealt to Cy

    No freezes

    Audit passed
    """

  expect_transcript(script, expected)
}

test "a checkpoint may consume frozen pieces" {
  script = """
    players 2
    Bo crafts bo-1 with bo-forge v1
    Bo crafts bo-2 with bo-forge v2
    Bo crafts bo-3 with bo-forge v3
    Bo combines bo-1 v1 + bo-2 v1, shown to V1 V2 V3 V4
    Bo gives bo-3 v1 + bo-2 v1 to Ann, shown to V4 V5 V6
    Bo gives bo-3 v1 to Ann
    close
    Bo gives bo-1 v2 to Ann
    """

  expected = """
    2: Bo crafts bo-1 with bo-forge v1: final, endorsed by V1 V2 V3 V4 V5 V6
    3: Bo crafts bo-2 with bo-forge v2: final, endorsed by V1 V2 V3 V4 V5 V6
    4: Bo crafts bo-3 with bo-forge v3: final, endorsed by V1 V2 V3 V4 V5 V6
    5: Bo combines bo-1 v1 + bo-2 v1: short, endorsed by V1 V2 V3 V4
    6: Bo gives bo-3 v1 + bo-2 v1 to Ann: short, endorsed by V5 V6
      V4: rival on line 5
      frozen: bo-3 v1, bo-2 v1
    7: Bo gives bo-3 v1 to Ann: short, endorsed by V1 V2 V3 V4
      V5 V6: rival on line 6
      frozen: bo-3 v1
    8: season 1 closes
      line 2 kept, left out by nobody
      line 3 kept, left out by nobody
      line 4 kept, left out by nobody
      line 5 kept, left out by V5 V6
      line 6 dropped, left out by V1 V2 V3 V4
      line 7 kept, left out by V5 V6
    9: Bo gives bo-1 v2 to Ann: final, endorsed by V1 V2 V3 V4 V5 V6
    end: season 2 closes
      line 9 kept, left out by nobody

    Pieces
      ann-forge: owned by Ann
        v1   at the start          dealt to Ann
      bo-forge: owned by Bo
        v1   at the start          dealt to Bo
        v2   season 1, line 2      Bo crafts bo-1 with bo-forge v1
        v3   season 1, line 3      Bo crafts bo-2 with bo-forge v2
        v4   season 1, line 4      Bo crafts bo-3 with bo-forge v3
      bo-1: owned by Ann, strength 2
        v1   season 1, line 2      Bo crafts bo-1 with bo-forge v1
             season 1              frozen, then consumed by the checkpoint
        v2   season 1, checkpoint  Bo combines bo-1 v1 + bo-2 v1
        v3   season 2, line 9      Bo gives bo-1 v2 to Ann
      bo-2: now part of bo-1
        v1   season 1, line 3      Bo crafts bo-2 with bo-forge v2
             season 1              frozen, then consumed by the checkpoint
        end  season 1, checkpoint  Bo combines bo-1 v1 + bo-2 v1
      bo-3: owned by Ann, strength 1
        v1   season 1, line 4      Bo crafts bo-3 with bo-forge v3
             season 1              frozen, then consumed by the checkpoint
        v2   season 1, checkpoint  Bo gives bo-3 v1 to Ann

    Freezes
      season 1: bo-1 v1 (consumed)
        kept     Bo combines bo-1 v1 + bo-2 v1, endorsed by V1 V2 V3 V4
        dropped  Bo gives bo-3 v1 + bo-2 v1 to Ann, endorsed by V5 V6
      season 1: bo-2 v1 (consumed), bo-3 v1 (consumed)
        kept     Bo combines bo-1 v1 + bo-2 v1, endorsed by V1 V2 V3 V4
        dropped  Bo gives bo-3 v1 + bo-2 v1 to Ann, endorsed by V5 V6
        kept     Bo gives bo-3 v1 to Ann, endorsed by V1 V2 V3 V4

    Audit passed
    """

  expect_transcript(script, expected)
}

test "cut validators delay a close, and catch up when they join" {
  script = """
    players 2
    cut V1
    cut V2
    Ann crafts ann-1 with ann-forge v1
    close
    join V2
    Ann crafts ann-1 with ann-forge v1, shown to V2, hidden
    Ann gives ann-1 v1 to Bo, shown to V1 V2
    Ann crafts ann-1 with ann-forge v1, shown to V3
    close
    Ann gives ann-1 v1 to Bo
    join V1
    cut V6
    Bo gives ann-1 v2 to Ann
    """

  expected = """
    4: Ann crafts ann-1 with ann-forge v1: short, endorsed by V3 V4 V5 V6
      V1 V2: cut off
    5: too few to close
    7: Ann crafts ann-1 with ann-forge v1: final, endorsed by V2 V3 V4 V5 V6
    8: Ann gives ann-1 v1 to Bo: short, endorsed by nobody
      V1: cut off
      V2: ann-1 v1 is unknown
    9: Ann crafts ann-1 with ann-forge v1: final, endorsed by V2 V3 V4 V5 V6
    10: season 1 closes
      line 4 kept, left out by nobody
      line 8 dropped, left out by V2 V3 V4 V5 V6
    11: Ann gives ann-1 v1 to Bo: final, endorsed by V2 V3 V4 V5 V6
      V1: cut off
    14: Bo gives ann-1 v2 to Ann: final, endorsed by V1 V2 V3 V4 V5
      V6: cut off
    end: season 2 closes
      line 11 kept, left out by V1
      line 14 kept, left out by V6

    Pieces
      ann-forge: owned by Ann
        v1   at the start          dealt to Ann
        v2   season 1, line 7      Ann crafts ann-1 with ann-forge v1
      ann-1: owned by Ann, strength 1
        v1   season 1, line 7      Ann crafts ann-1 with ann-forge v1
        v2   season 2, line 11     Ann gives ann-1 v1 to Bo
        v3   season 2, line 14     Bo gives ann-1 v2 to Ann
      bo-forge: owned by Bo
        v1   at the start          dealt to Bo

    No freezes

    Audit passed
    """

  expect_transcript(script, expected)
}

test "with eleven validators, a cut one can tip a checkpoint" {
  script = """
    validators 11
    players 2
    liar V11
    Ann crafts ann-1 with ann-forge v1, shown to V1 V2 V3 V4 V5 V6 V7
    Bo crafts bo-1 with bo-forge v1, shown to V5 V6 V7 V8 V9 V10 V11
    close
    Bo crafts bo-1 with bo-forge v1, shown to V5 V6 V7 V8 V9 V10 V11
    cut V1
    close
    """

  expected = """
    4: Ann crafts ann-1 with ann-forge v1: short, endorsed by V1 V2 V3 V4 V5 V6 V7
    5: Bo crafts bo-1 with bo-forge v1: short, endorsed by V5 V6 V7 V8 V9 V10 V11
    6: season 1 closes
      line 4 kept, left out by V8 V9 V10 V11
      line 5 dropped, left out by V1 V2 V3 V4 V11
    7: Bo crafts bo-1 with bo-forge v1: short, endorsed by V5 V6 V7 V8 V9 V10 V11
    9: season 2 closes
      line 7 kept, left out by V2 V3 V4 V11
    end: season 3 closes

    Pieces
      ann-forge: owned by Ann
        v1   at the start          dealt to Ann
        v2   season 1, checkpoint  Ann crafts ann-1 with ann-forge v1
      ann-1: owned by Ann, strength 1
        v1   season 1, checkpoint  Ann crafts ann-1 with ann-forge v1
      bo-forge: owned by Bo
        v1   at the start          dealt to Bo
        v2   season 2, checkpoint  Bo crafts bo-1 with bo-forge v1
      bo-1: owned by Bo, strength 1
        v1   season 2, checkpoint  Bo crafts bo-1 with bo-forge v1

    No freezes

    Audit passed
    """

  expect_transcript(script, expected)
}

test "the same pieces in another order make a rival" {
  script = """
    # The same pieces in another order make a rival.
    players 2
    Bo crafts bo-1 with bo-forge v1
    Bo gives bo-1 v1 + bo-forge v2 to Ann, shown to V1 V2 V3
    Bo gives bo-forge v2 + bo-1 v1 to Ann
    Bo combines bo-1 v1 + bo-1 v1, shown to V1
    """

  expected = """
    3: Bo crafts bo-1 with bo-forge v1: final, endorsed by V1 V2 V3 V4 V5 V6
    4: Bo gives bo-1 v1 + bo-forge v2 to Ann: short, endorsed by V1 V2 V3
    5: Bo gives bo-forge v2 + bo-1 v1 to Ann: short, endorsed by V4 V5 V6
      V1 V2 V3: rival on line 4
      frozen: bo-forge v2, bo-1 v1
    6: Bo combines bo-1 v1 + bo-1 v1: short, endorsed by nobody
      V1: illegal move
      frozen: bo-1 v1
    end: season 1 closes
      line 3 kept, left out by nobody
      line 4 dropped, left out by V4 V5 V6
      line 5 dropped, left out by V1 V2 V3
      line 6 dropped, left out by V1 V2 V3 V4 V5 V6

    Pieces
      ann-forge: owned by Ann
        v1   at the start          dealt to Ann
      bo-forge: owned by Bo
        v1   at the start          dealt to Bo
        v2   season 1, line 3      Bo crafts bo-1 with bo-forge v1
             season 1              frozen, then freed by the checkpoint
      bo-1: owned by Bo, strength 1
        v1   season 1, line 3      Bo crafts bo-1 with bo-forge v1
             season 1              frozen, then freed by the checkpoint

    Freezes
      season 1: bo-1 v1 (freed), bo-forge v2 (freed)
        dropped  Bo gives bo-1 v1 + bo-forge v2 to Ann, endorsed by V1 V2 V3
        dropped  Bo gives bo-forge v2 + bo-1 v1 to Ann, endorsed by V4 V5 V6

    Audit passed
    """

  expect_transcript(script, expected)
}
