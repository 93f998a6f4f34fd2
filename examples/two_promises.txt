# Ann promises one piece to two players.
players 3
Ann crafts ann-1 with ann-forge v1
Ann gives ann-1 v1 to Bo, shown to V1 V2 V3
Ann gives ann-1 v1 to Cy
close
