# Reviews

## 2027-01-09, at 7cbc410 (after `replace`)
**No bug found.** Four things are listed below for the owner to decide.

### What I tried
- 20,000 random scripts with 6 to 16 validators, mixing rivals, thefts, hidden requests, cuts, a
  liar and replacements. Every step's rows and every history matched a separate model, which I wrote
  from the two script tickets and NOTES.md. It follows NOTES.md on the first question below.
- About 34,000 simulations, with each liar and up to 85% loss. None spent a version twice, lost any
  strength, miscounted a checkpoint, listed a final action as dropped or froze an honest player's
  request. Single runs with up to 99% loss closed every season.
- 20,000 damaged or cut-short scripts, odd line ends and encodings, the largest numbers, and wrong
  options. Also a script through a link or a pipe, the same script twice, the program's own output as
  a script, and a full disk. None of them panicked.
- Scripts of ten thousand lines in many shapes, and the large simulations that README.md times.

### For the owner to decide
1. **An honest validator's replacement isn't the fresh install that the ticket asks for.** It's
   handed the old one's endorsements, even if that machine was cut, and that can change who ends up
   with a piece:

       Ann gives ann-forge v1 to Bo, shown to V1 V2 V3 V4
       cut V1
       replace V1
       Ann gives ann-forge v1 to Cy, shown to V1
       replace V2
       close

   The new V1 refuses line 4 (`rival on line 1`), and line 1 is `kept, left out by V5 V6`, so Bo gets
   the forge. Fresh installs would endorse line 4 and leave out line 1, and Ann would keep it. This
   is deliberate, and the open question in NOTES.md is right that forgetting can lose a final action.
   But it means that scripts show a replacement as safe only by using records that a dead machine
   may not be able to give.
2. **One request with thousands of pieces can use up the machine's memory.** Craft N pieces, a line
   each, and combine them all on one more line. 1,000 take 0.4 GB, 2,000 take 1.6 GB and 4,000 take
   6.5 GB. I stopped 9,999, a script of ten thousand lines, at 12 GB, and at that rate it needs about
   40 GB. Passing a bundle of 30 pieces back and forth for ten thousand lines takes 5 GB. README.md
   names the growth, but gives no figures.
3. **Closes are slow with a large committee.** README.md gives about 20 seconds for ten thousand
   lines with a hundred validators. Crafts alone took 27 seconds, and crafts alternating with `close`
   took 73. The ticket for scripts asks for seconds, which holds with six validators.
4. **A script whose lines end in a bare CR is read as one line.** If it starts with a comment, as in
   `printf '# mine\rAnn crafts ann-1 with ann-forge v1\rclose\r'`, no step is played, and it prints
   `Audit passed` and exits with 0. Few editors still write such files.
