Seed 14: 2 players, and 6 validators with a quorum of 5
Cheaters: Bo
Liar: V6 endorses everything, and tells each validator a different story
Network: 90 of 961 messages lost in 420 ticks

Checkpoints
  season 1: agreed in round 1, keeps 8 of 10 requests
  season 2: agreed in round 1, keeps 6 of 9 requests

Pieces
  ann-forge: owned by Ann
    v1   at the start          dealt to Ann
    v2   season 1, tick 4      Ann crafts ann-1 with ann-forge v1
    v3   season 1, tick 148    Ann crafts ann-2 with ann-forge v2
    v4   season 2, tick 254    Ann crafts ann-3 with ann-forge v3
    v5   season 2, tick 278    Ann crafts ann-4 with ann-forge v4
    v6   season 2, tick 335    Ann crafts ann-5 with ann-forge v5
  ann-1: owned by Bo, strength 1
    v1   season 1, tick 4      Ann crafts ann-1 with ann-forge v1
    v2   season 1, tick 54     Ann gives ann-1 v1 to Bo
  ann-2: owned by Bo, strength 1
    v1   season 1, tick 148    Ann crafts ann-2 with ann-forge v2
    v2   season 1, tick 201    Ann gives ann-2 v1 to Bo (no certificate sent)
         season 2              frozen, then freed by the checkpoint
  ann-3: owned by Bo, strength 1
    v1   season 2, tick 254    Ann crafts ann-3 with ann-forge v3
    v2   season 2, tick 379    Ann gives ann-3 v1 to Bo
  ann-4: owned by Ann, strength 1
    v1   season 2, tick 278    Ann crafts ann-4 with ann-forge v4
  ann-5: owned by Ann, strength 1
    v1   season 2, tick 335    Ann crafts ann-5 with ann-forge v5
  bo-forge: owned by Bo
    v1   at the start          dealt to Bo
    v2   season 1, tick 4      Bo crafts bo-1 with bo-forge v1
    v3   season 1, tick 107    Bo crafts bo-2 with bo-forge v2
    v4   season 2, tick 285    Bo crafts bo-3 with bo-forge v3
  bo-1: now part of bo-3
    v1   season 1, tick 4      Bo crafts bo-1 with bo-forge v1
    v2   season 1, tick 56     Bo gives bo-1 v1 to Ann
    v3   season 1, tick 98     Ann gives bo-1 v2 to Bo
         season 2              frozen, then consumed by the checkpoint
    end  season 2, checkpoint  Bo combines bo-3 v1 + bo-1 v3
  bo-2: owned by Bo, strength 1
    v1   season 1, tick 107    Bo crafts bo-2 with bo-forge v2
  bo-3: owned by Bo, strength 2
    v1   season 2, tick 285    Bo crafts bo-3 with bo-forge v3
         season 2              frozen, then consumed by the checkpoint
    v2   season 2, checkpoint  Bo combines bo-3 v1 + bo-1 v3

Freezes
  season 2: bo-3 v1 (consumed), ann-2 v2 (freed), bo-1 v3 (consumed)
    dropped  Bo combines bo-3 v1 + ann-2 v2, endorsed by V4 V5 V6
    kept     Bo combines bo-3 v1 + bo-1 v3, endorsed by V1 V2 V3 V6

Audit passed
