# Reviews

## 2027-01-09, at 7cbc410 (after `replace`)
**No bug found.** Four things are listed below for the owner to decide.

### What I tried
- 20,000 random scripts with 6 to 16 validators, mixing rivals, thefts, hidden requests, cuts, a
  liar and replacements. Every step's rows and every history matched a separate model, which I wrote
  from the two script tickets and NOTES.md. It follows NOTES.md on the first question below.
- About 34,000 simulations, with each liar and up to 85% loss. None spent a version twice, lost any
  strength, miscounted a checkpoint, listed a final action as dropped or froze an honest player's
  request. Single runs with up to 99% loss closed every season.
- 20,000 damaged or cut-short scripts, odd line ends and encodings, the largest numbers, and wrong
  options. Also a script through a link or a pipe, the same script twice, the program's own output as
  a script, and a full disk. None of them panicked.
- Scripts of ten thousand lines in many shapes, and the large simulations that README.md times.

### For the owner to decide
1. **An honest validator's replacement isn't the fresh install that the ticket asks for.** It's
   handed the old one's endorsements, even if that machine was cut, and that can change who ends up
   with a piece:

       Ann gives ann-forge v1 to Bo, shown to V1 V2 V3 V4
       cut V1
       replace V1
       Ann gives ann-forge v1 to Cy, shown to V1
       replace V2
       close

   The new V1 refuses line 4 (`rival on line 1`), and line 1 is `kept, left out by V5 V6`, so Bo gets
   the forge. Fresh installs would endorse line 4 and leave out line 1, and Ann would keep it. This
   is deliberate, and the open question in NOTES.md is right that forgetting can lose a final action.
   But it means that scripts show a replacement as safe only by using records that a dead machine
   may not be able to give.
2. **One request with thousands of pieces can use up the machine's memory.** Craft N pieces, a line
   each, and combine them all on one more line. 1,000 take 0.4 GB, 2,000 take 1.6 GB and 4,000 take
   6.5 GB. I stopped 9,999, a script of ten thousand lines, at 12 GB, and at that rate it needs about
   40 GB. Passing a bundle of 30 pieces back and forth for ten thousand lines takes 5 GB. README.md
   names the growth, but gives no figures.
3. **Closes are slow with a large committee.** README.md gives about 20 seconds for ten thousand
   lines with a hundred validators. Crafts alone took 27 seconds, and crafts alternating with `close`
   took 73. The ticket for scripts asks for seconds, which holds with six validators.
4. **A script whose lines end in a bare CR is read as one line.** If it starts with a comment, as in
   `printf '# mine\rAnn crafts ann-1 with ann-forge v1\rclose\r'`, no step is played, and it prints
   `Audit passed` and exits with 0. Few editors still write such files.

## 2027-01-09, at d9c36c3 (a second look)
**One bug found.** It's in what's reported as frozen, and changes no piece's owner.

### Bug: a version is called frozen while a request on it can still become final
    liar V6
    Ann crafts ann-1 with ann-forge v1
    Ann gives ann-1 v1 to Bo, shown to V6
    Ann gives ann-forge v2 to Dee, shown to V2 V3 V4 V5 V6, hidden
    Ann gives ann-forge v2 + ann-1 v1 to Cy, shown to V1
    Ann gives ann-1 v1 to Bo, shown to V2 V3 V4 V5

**The right answer** is no `frozen` row after line 5. NOTES.md calls a version frozen only if "no
action on it could reach a quorum without more help from the liar". Line 3's gift already has the
liar's endorsement, and V2 to V5 are still free to give the other four.

**The program** calls the version frozen, and on the very next line makes that gift final, with no
cut, replacement or close between them, and without asking the liar again:

    5: Ann gives ann-forge v2 + ann-1 v1 to Cy: short, endorsed by V1
      frozen: ann-1 v1
    6: Ann gives ann-1 v1 to Bo: final, endorsed by V2 V3 V4 V5 V6

Without line 6, the history of ann-1 says `frozen, then freed by the checkpoint`, and the freezes
list `season 1: ann-1 v1 (freed)`. They should say `No freezes`, since the gift merely ran out of
time.

Simulations do it too, though rarely. `tmp/main --seed 1328` lists `season 2: cy-2 v1 (freed)`. In
that season the liar, V5, had endorsed `Cy gives cy-2 v1 to Ann`, and V1 to V4 had endorsed nothing
on cy-2 v1. The output doesn't show that request, so I read it from a scratch copy that also prints
every request's endorsers. So a fix will change what a few seeds print.

### What I tried
- 20,000 random scripts, with the program as its own judge in place of a model. I continued each one
  without the liar's help, to see whether each contested version could still be spent. The freezes
  were wrong for 162 versions, all as above, and no real freeze was missed. Renumbering the
  validators never changed an owner, a history or a frozen version.
- 10,500 simulations with up to 80% loss, working out the freezes again from every endorsement. At
  least 165 of about 241,000 frozen versions were wrong as above, and none was missed.
- 80% to 99% loss together with large committees, many players or many seasons. The slowest took 11
  seconds. Scripts of 100,000 lines, with a late replacement or a long cut, took under 3 seconds,
  and thousands of rivals on one piece or in a chain took under 1.
- Odd file names, a folder as the script, repeated and contradictory options, and a closed output.

### For the owner to decide
The four things above still stand, and there's one small addition. For
`printf 'liar V9\nclose\nvalidators 9\n'`, the error is `line 1: there's no such validator`. NOTES.md
says that when the `validators` line is itself wrong, it's the one that's named, which would be
line 3. Naming line 1 is fair too, if a misplaced setting counts for nothing.
