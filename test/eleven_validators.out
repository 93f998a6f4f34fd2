Seed 3: 2 players, and 11 validators with a quorum of 9
Cheaters: Bo
Liar: V6 endorses everything, and then denies it
Network: 1,612 of 3,985 messages lost in 479 ticks

Checkpoints
  season 1: agreed in round 1, keeps 9 of 13 requests
  season 2: agreed in round 1, keeps 6 of 10 requests

Pieces
  ann-forge: owned by Ann
    v1   at the start          dealt to Ann
    v2   season 1, tick 12     Ann crafts ann-1 with ann-forge v1
    v3   season 1, tick 113    Ann crafts ann-2 with ann-forge v2
    v4   season 2, tick 398    Ann crafts ann-3 with ann-forge v3
  ann-1: now part of bo-3
    v1   season 1, tick 12     Ann crafts ann-1 with ann-forge v1
    v2   season 1, tick 118    Ann gives ann-1 v1 to Bo
    end  season 2, tick 306    Bo combines bo-3 v1 + ann-1 v2
  ann-2: owned by Bo, strength 1
    v1   season 1, tick 113    Ann crafts ann-2 with ann-forge v2
    v2   season 1, tick 199    Ann gives ann-2 v1 to Bo
         season 2              frozen, then freed by the checkpoint
  ann-3: owned by Ann, strength 1
    v1   season 2, tick 398    Ann crafts ann-3 with ann-forge v3
  bo-forge: owned by Bo
    v1   at the start          dealt to Bo
    v2   season 1, tick 12     Bo crafts bo-1 with bo-forge v1
    v3   season 1, tick 83     Bo crafts bo-2 with bo-forge v2
    v4   season 1, tick 195    Bo crafts bo-3 with bo-forge v3
    v5   season 2, tick 321    Bo crafts bo-4 with bo-forge v4
  bo-1: owned by Bo, strength 2
    v1   season 1, tick 12     Bo crafts bo-1 with bo-forge v1
    v2   season 1, tick 113    Bo gives bo-1 v1 to Ann
    v3   season 2, tick 293    Ann combines bo-1 v2 + bo-2 v2
    v4   season 2, tick 385    Ann gives bo-1 v3 to Bo
  bo-2: now part of bo-1
    v1   season 1, tick 83     Bo crafts bo-2 with bo-forge v2
    v2   season 1, tick 151    Bo gives bo-2 v1 to Ann
    end  season 2, tick 293    Ann combines bo-1 v2 + bo-2 v2
  bo-3: owned by Bo, strength 2
    v1   season 1, tick 195    Bo crafts bo-3 with bo-forge v3
    v2   season 2, tick 306    Bo combines bo-3 v1 + ann-1 v2
         season 2              frozen, then freed by the checkpoint
  bo-4: owned by Ann, strength 1
    v1   season 2, tick 321    Bo crafts bo-4 with bo-forge v4
    v2   season 2, checkpoint  Bo gives bo-4 v1 to Ann

Freezes
  season 2: ann-2 v2 (freed), bo-3 v2 (freed)
    dropped  Bo gives ann-2 v2 to Ann, endorsed by V2 V6 V7 V8 V9
    dropped  Bo gives ann-2 v2 + bo-3 v2 to Ann, endorsed by V1 V3 V4 V5 V6 V10 V11

Audit passed
