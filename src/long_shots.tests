// What scripts call frozen beside a long shot, which is a request that only the liar endorsed.
import ./transcripts { expect_transcript }

test "a version isn't frozen while a request that only the liar endorsed could be final" {
  script = """
    liar V6
    Ann crafts ann-1 with ann-forge v1
    Ann gives ann-1 v1 to Bo, shown to V6
    Ann gives ann-forge v2 to Dee, shown to V2 V3 V4 V5 V6, hidden
    Ann gives ann-forge v2 + ann-1 v1 to Cy, shown to V1
    """

  expected = """
    2: Ann crafts ann-1 with ann-forge v1: final, endorsed by V1 V2 V3 V4 V5 V6
    3: Ann gives ann-1 v1 to Bo: short, endorsed by V6
    4: Ann gives ann-forge v2 to Dee: final, endorsed by V2 V3 V4 V5 V6
    5: Ann gives ann-forge v2 + ann-1 v1 to Cy: short, endorsed by V1
    end: season 1 closes
      line 2 kept, left out by V6
      line 3 dropped, left out by V1 V2 V3 V4 V5 V6
      line 4 kept, left out by V1 V6
      line 5 dropped, left out by V2 V3 V4 V5 V6

    Pieces
      ann-forge: owned by Dee
        v1   at the start          dealt to Ann
        v2   season 1, line 2      Ann crafts ann-1 with ann-forge v1
        v3   season 1, line 4      Ann gives ann-forge v2 to Dee (no certificate sent)
      ann-1: owned by Ann, strength 1
        v1   season 1, line 2      Ann crafts ann-1 with ann-forge v1
      bo-forge: owned by Bo
        v1   at the start          dealt to Bo
      cy-forge: owned by Cy
        v1   at the start          dealt to Cy
      dee-forge: owned by Dee
        v1   at the start          dealt to Dee

    No freezes

    Audit passed
    """

  expect_transcript(script, expected)
}

test "the liar's endorsement of an illegal move, a theft or a replay leaves a version frozen" {
  script = """
    # No honest validator could endorse any of lines 9 to 13, so ann-1 is still frozen.
    liar V6
    players 3
    Ann crafts ann-1 with ann-forge v1
    Ann crafts ann-2 with ann-forge v2
    close
    Ann gives ann-2 v1 to Cy, hidden
    Ann gives ann-forge v3 to Bo, shown to V2 V3 V4
    Bo gives ann-1 v1 to Cy, shown to V6
    Ann gives ann-1 v1 to Ann, shown to V6
    Ann gives ann-1 v1 + ann-forge v1 to Bo, shown to V6
    Ann gives ann-1 v1 + bo-forge v1 to Cy, shown to V6
    Ann gives ann-1 v1 + ann-2 v2 to Bo, shown to V6
    Ann gives ann-forge v3 + ann-1 v1 to Cy, shown to V1
    """

  expected = """
    4: Ann crafts ann-1 with ann-forge v1: final, endorsed by V1 V2 V3 V4 V5 V6
    5: Ann crafts ann-2 with ann-forge v2: final, endorsed by V1 V2 V3 V4 V5 V6
    6: season 1 closes
      line 4 kept, left out by V6
      line 5 kept, left out by V6
    7: Ann gives ann-2 v1 to Cy: final, endorsed by V1 V2 V3 V4 V5 V6
    8: Ann gives ann-forge v3 to Bo: short, endorsed by V2 V3 V4
    9: Bo gives ann-1 v1 to Cy: short, endorsed by V6
    10: Ann gives ann-1 v1 to Ann: short, endorsed by V6
    11: Ann gives ann-1 v1 + ann-forge v1 to Bo: short, endorsed by V6
    12: Ann gives ann-1 v1 + bo-forge v1 to Cy: short, endorsed by V6
    13: Ann gives ann-1 v1 + ann-2 v2 to Bo: short, endorsed by V6
    14: Ann gives ann-forge v3 + ann-1 v1 to Cy: short, endorsed by V1
      frozen: ann-forge v3, ann-1 v1
    end: season 2 closes
      line 7 kept, left out by V6
      line 8 dropped, left out by V1 V5 V6
      line 9 dropped, left out by V1 V2 V3 V4 V5 V6
      line 10 dropped, left out by V1 V2 V3 V4 V5 V6
      line 11 dropped, left out by V1 V2 V3 V4 V5 V6
      line 12 dropped, left out by V1 V2 V3 V4 V5 V6
      line 13 dropped, left out by V1 V2 V3 V4 V5 V6
      line 14 dropped, left out by V2 V3 V4 V5 V6

    Pieces
      ann-forge: owned by Ann
        v1   at the start          dealt to Ann
        v2   season 1, line 4      Ann crafts ann-1 with ann-forge v1
        v3   season 1, line 5      Ann crafts ann-2 with ann-forge v2
             season 2              frozen, then freed by the checkpoint
      ann-1: owned by Ann, strength 1
        v1   season 1, line 4      Ann crafts ann-1 with ann-forge v1
             season 2              frozen, then freed by the checkpoint
      ann-2: owned by Cy, strength 1
        v1   season 1, line 5      Ann crafts ann-2 with ann-forge v2
        v2   season 2, line 7      Ann gives ann-2 v1 to Cy (no certificate sent)
      bo-forge: owned by Bo
        v1   at the start          dealt to Bo
      cy-forge: owned by Cy
        v1   at the start          dealt to Cy

    Freezes
      season 2: ann-forge v3 (freed), ann-1 v1 (freed)
        dropped  Ann gives ann-forge v3 to Bo, endorsed by V2 V3 V4
        dropped  Ann gives ann-forge v3 + ann-1 v1 to Cy, endorsed by V1

    Audit passed
    """

  expect_transcript(script, expected)
}

test "an input that doesn't exist yet may still be made" {
  script = """
    # Line 6 names a piece that's only crafted later.
    liar V6
    players 2
    Ann crafts ann-1 with ann-forge v1
    Ann crafts ann-2 with ann-forge v2
    Ann combines ann-1 v1 + ann-3 v1, shown to V6
    Ann gives ann-2 v1 to Bo, shown to V2 V3 V4 V5 V6, hidden
    Ann combines ann-1 v1 + ann-2 v1, shown to V1
    Ann crafts ann-3 with ann-forge v3
    Ann combines ann-1 v1 + ann-3 v1, shown to V2 V3 V4 V5
    """

  expected = """
    4: Ann crafts ann-1 with ann-forge v1: final, endorsed by V1 V2 V3 V4 V5 V6
    5: Ann crafts ann-2 with ann-forge v2: final, endorsed by V1 V2 V3 V4 V5 V6
    6: Ann combines ann-1 v1 + ann-3 v1: short, endorsed by V6
    7: Ann gives ann-2 v1 to Bo: final, endorsed by V2 V3 V4 V5 V6
    8: Ann combines ann-1 v1 + ann-2 v1: short, endorsed by V1
    9: Ann crafts ann-3 with ann-forge v3: final, endorsed by V1 V2 V3 V4 V5 V6
    10: Ann combines ann-1 v1 + ann-3 v1: final, endorsed by V2 V3 V4 V5 V6
    end: season 1 closes
      line 4 kept, left out by V6
      line 5 kept, left out by V6
      line 6 kept, left out by V1 V6
      line 7 kept, left out by V1 V6
      line 8 dropped, left out by V2 V3 V4 V5 V6
      line 9 kept, left out by V6

    Pieces
      ann-forge: owned by Ann
        v1   at the start          dealt to Ann
        v2   season 1, line 4      Ann crafts ann-1 with ann-forge v1
        v3   season 1, line 5      Ann crafts ann-2 with ann-forge v2
        v4   season 1, line 9      Ann crafts ann-3 with ann-forge v3
      ann-1: owned by Ann, strength 2
        v1   season 1, line 4      Ann crafts ann-1 with ann-forge v1
        v2   season 1, line 10     Ann combines ann-1 v1 + ann-3 v1
      ann-2: owned by Bo, strength 1
        v1   season 1, line 5      Ann crafts ann-2 with ann-forge v2
        v2   season 1, line 7      Ann gives ann-2 v1 to Bo (no certificate sent)
      ann-3: now part of ann-1
        v1   season 1, line 9      Ann crafts ann-3 with ann-forge v3
        end  season 1, line 10     Ann combines ann-1 v1 + ann-3 v1
      bo-forge: owned by Bo
        v1   at the start          dealt to Bo

    No freezes

    Audit passed
    """

  expect_transcript(script, expected)
}

test "a replaced liar's endorsement still counts, though its replacement backs a rival" {
  script = """
    # The liar's endorsement still counts, though its replacement backs a rival.
    players 3
    liar V6
    Ann crafts ann-1 with ann-forge v1
    Ann gives ann-1 v1 to Bo, shown to V6
    replace V6
    Ann crafts ann-2 with ann-forge v2, shown to V2 V3 V4 V5
    Ann gives ann-1 v1 + ann-forge v2 to Cy, shown to V1 V6
    Ann gives ann-1 v1 to Bo, shown to V2 V3 V4 V5 V6
    """

  expected = """
    4: Ann crafts ann-1 with ann-forge v1: final, endorsed by V1 V2 V3 V4 V5 V6
    5: Ann gives ann-1 v1 to Bo: short, endorsed by V6
    6: V6 is replaced
    7: Ann crafts ann-2 with ann-forge v2: short, endorsed by V2 V3 V4 V5
    8: Ann gives ann-1 v1 + ann-forge v2 to Cy: short, endorsed by V1 V6
      frozen: ann-forge v2
    9: Ann gives ann-1 v1 to Bo: final, endorsed by V2 V3 V4 V5 V6
    end: season 1 closes
      line 4 kept, left out by V6
      line 5 kept, left out by V1 V6
      line 7 kept, left out by V1 V6
      line 8 dropped, left out by V2 V3 V4 V5

    Pieces
      ann-forge: owned by Ann
        v1   at the start          dealt to Ann
        v2   season 1, line 4      Ann crafts ann-1 with ann-forge v1
             season 1              frozen, then consumed by the checkpoint
        v3   season 1, checkpoint  Ann crafts ann-2 with ann-forge v2
      ann-1: owned by Bo, strength 1
        v1   season 1, line 4      Ann crafts ann-1 with ann-forge v1
        v2   season 1, line 9      Ann gives ann-1 v1 to Bo
      ann-2: owned by Ann, strength 1
        v1   season 1, checkpoint  Ann crafts ann-2 with ann-forge v2
      bo-forge: owned by Bo
        v1   at the start          dealt to Bo
      cy-forge: owned by Cy
        v1   at the start          dealt to Cy

    Freezes
      season 1: ann-forge v2 (consumed)
        kept     Ann gives ann-1 v1 to Bo, endorsed by V2 V3 V4 V5 V6
        kept     Ann crafts ann-2 with ann-forge v2, endorsed by V2 V3 V4 V5
        dropped  Ann gives ann-1 v1 + ann-forge v2 to Cy, endorsed by V1 V6

    Audit passed
    """

  expect_transcript(script, expected)
}

test "an action that only the checkpoint made final doesn't rule out a long shot" {
  script = """
    # Line 8 is only made final by the checkpoint, so line 6 keeps ann-1 unfrozen.
    players 3
    liar V6
    Ann crafts ann-1 with ann-forge v1
    Ann crafts ann-2 with ann-forge v2
    Ann gives ann-1 v1 + ann-2 v2 to Cy, shown to V6
    Ann gives ann-1 v1 + ann-2 v1 to Cy, shown to V1
    Ann gives ann-2 v1 to Bo, shown to V2 V3 V4 V5
    """

  expected = """
    4: Ann crafts ann-1 with ann-forge v1: final, endorsed by V1 V2 V3 V4 V5 V6
    5: Ann crafts ann-2 with ann-forge v2: final, endorsed by V1 V2 V3 V4 V5 V6
    6: Ann gives ann-1 v1 + ann-2 v2 to Cy: short, endorsed by V6
    7: Ann gives ann-1 v1 + ann-2 v1 to Cy: short, endorsed by V1
    8: Ann gives ann-2 v1 to Bo: short, endorsed by V2 V3 V4 V5
      frozen: ann-2 v1
    end: season 1 closes
      line 4 kept, left out by V6
      line 5 kept, left out by V6
      line 6 dropped, left out by V1 V2 V3 V4 V5 V6
      line 7 dropped, left out by V2 V3 V4 V5 V6
      line 8 kept, left out by V1 V6

    Pieces
      ann-forge: owned by Ann
        v1   at the start          dealt to Ann
        v2   season 1, line 4      Ann crafts ann-1 with ann-forge v1
        v3   season 1, line 5      Ann crafts ann-2 with ann-forge v2
      ann-1: owned by Ann, strength 1
        v1   season 1, line 4      Ann crafts ann-1 with ann-forge v1
      ann-2: owned by Bo, strength 1
        v1   season 1, line 5      Ann crafts ann-2 with ann-forge v2
             season 1              frozen, then consumed by the checkpoint
        v2   season 1, checkpoint  Ann gives ann-2 v1 to Bo
      bo-forge: owned by Bo
        v1   at the start          dealt to Bo
      cy-forge: owned by Cy
        v1   at the start          dealt to Cy

    Freezes
      season 1: ann-2 v1 (consumed)
        dropped  Ann gives ann-1 v1 + ann-2 v1 to Cy, endorsed by V1
        kept     Ann gives ann-2 v1 to Bo, endorsed by V2 V3 V4 V5

    Audit passed
    """

  expect_transcript(script, expected)
}
