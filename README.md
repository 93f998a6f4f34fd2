# Pieces Owned by One Player

This program simulates an online board game in which players craft, combine and give away pieces. No
one server is trusted. Several *validators* check each move instead, and they don't have to put all
of the moves in one order. The program shows that no piece is spent twice even when players cheat, a
validator lies, and the network loses, delays and repeats messages.

You can run a random simulation, or write a script that plays a situation of your own. Both print
the history of every piece.

## How the game works
Each player is dealt a *forge*, and can take three kinds of *action*:

- **Crafting** uses a forge to make a piece of strength 1, which is named after that forge.
- **Combining** takes two or more different pieces, none of them a forge. The first gets their total
  strength, and the others end.
- **Giving** passes one or more pieces to another player, who can't refuse them.

A piece has numbered *versions*, such as `ann-1 v2`. An action names the exact versions that it
uses, which are its *inputs*. It *consumes* them, and each piece that's left gets its next version.

Play is divided into *seasons*. The numbers below are for a *committee* of six validators.

1. **Requests.** A player signs an action, and sends that *request* to the validators. A validator
   *endorses* it, by signing it too, if it's legal and the pieces are the player's own. But it
   endorses only one action on each version in a season, and refuses that action's *rivals*.
2. **Final actions.** Five of the six validators make a *quorum*, and an action is *final* once a
   quorum has endorsed it. The player sends those endorsements around as a *certificate*, and
   whoever gets it applies the action to their *ledger*, which is their own list of who owns what.
3. **Freezes.** A cheater can show rival requests to different validators, so that none can reach a
   quorum without more help from the lying validator, or *liar*. That version is then *frozen* for
   the rest of the season.
4. **Closing.** When the season's time is up, each validator stops endorsing and reports all that it
   endorsed. A leader proposes at least five reports. They make a *checkpoint*, which keeps every
   action unless three of them leave it out. That can't happen to a final action, since only the one
   validator outside its quorum and the liar could leave it out. A checkpoint may also keep an
   action that fell short of a quorum, which makes it final.
5. **Agreement.** Five votes in one round decide on the checkpoint. If a round times out, the next
   validator leads, and has to repeat any checkpoint that may already have been decided.
6. **The next season** starts with no endorsements, so whatever wasn't consumed is free again.

In general, fewer than a fifth of the validators may lie, and a quorum is all the rest. An action is
final even if its certificate is shown to nobody, and a checkpoint can only be sure to keep it with
five other validators for each liar. That's why the smallest committee is six.

## Running a simulation
Run these commands from the top of the project. The first builds the program, and the last lists its
options. The same options always give the same run.

    stet build
    tmp/main
    tmp/main --seed 14 --seasons 2 --players 2 --cheaters 1
    tmp/main --liar denier --validators 11 --loss 40
    tmp/main --help

A run prints its setup, each season's checkpoint, each piece's history and the freezes. It ends with
an *audit*, which checks that the run kept the game's main rules. This is part of what the run with
seed 14 prints:

      ann-2: owned by Bo, strength 1
        v1   season 1, tick 148    Ann crafts ann-2 with ann-forge v2
        v2   season 1, tick 201    Ann gives ann-2 v1 to Bo (no certificate sent)
             season 2              frozen, then freed by the checkpoint

    Freezes
      season 2: bo-3 v1 (consumed), ann-2 v2 (freed), bo-1 v3 (consumed)
        dropped  Bo combines bo-3 v1 + ann-2 v2, endorsed by V4 V5 V6
        kept     Bo combines bo-3 v1 + bo-1 v3, endorsed by V1 V2 V3 V6

Time is counted in *ticks*. A row gives the tick at which a quorum had endorsed the action, or
`checkpoint` if the checkpoint made it final first. In season 2, Bo asked to combine bo-3 with two
different pieces, and neither request reached a quorum. The checkpoint kept one and dropped the
other, which freed ann-2.

The exit code is 0 if the audit passes, 1 if it fails, 2 for a wrong option or script, and 3 if
output was lost. It's wrong to give both `--liar` and `--no-liar`.

## Playing a script
`--play FILE` plays a script through the same validators, with no randomness or loss, and says why
each request failed. It takes no other option.

    tmp/main --play examples/two_promises.txt

That file holds this script:

    # Ann promises one piece to two players.
    players 3
    Ann crafts ann-1 with ann-forge v1
    Ann gives ann-1 v1 to Bo, shown to V1 V2 V3
    Ann gives ann-1 v1 to Cy
    close

It prints what happened on each line:

    3: Ann crafts ann-1 with ann-forge v1: final, endorsed by V1 V2 V3 V4 V5 V6
    4: Ann gives ann-1 v1 to Bo: short, endorsed by V1 V2 V3
    5: Ann gives ann-1 v1 to Cy: short, endorsed by V4 V5 V6
      V1 V2 V3: rival on line 4
      frozen: ann-1 v1
    6: season 1 closes
      line 3 kept, left out by nobody
      line 4 dropped, left out by V4 V5 V6
      line 5 dropped, left out by V1 V2 V3
    end: season 2 closes

The pieces, freezes and audit follow, with line numbers in place of ticks.

### Writing your own
A script may begin with the settings `players N`, `validators N` and `liar V3`, once each and in any
order. By default there are four players, six validators and no liar. A script's liar endorses
whatever it's shown, reports no endorsements, and is otherwise honest.

The steps come next, one on each line:

| Step | What it does |
|-|-|
| `Ann crafts ann-1 with ann-forge v1`, `Ann combines ann-1 v1 + ann-2 v1` or `Ann gives ann-1 v1 + ann-2 v1 to Bo` | Every validator is asked to endorse the request. If it's then final, its certificate goes to every connected one. A repeat in the same season adds to its endorsers. |
| A request, and then `, shown to V1 V2` | Only those validators are asked. |
| A request, and then `, hidden` | No certificate is sent. This goes last on the line. |
| `cut V2` | V2 is cut off, so it hears and says nothing. |
| `join V2` | V2 is back, and gets the checkpoints and sent certificates that it missed. |
| `replace V2` | A new, honest validator takes V2's seat, connected, with every checkpoint and sent certificate. |
| `close` | The season ends with every connected validator's report. If they're less than a quorum, it prints `too few to close`. |

At the script's end, every validator joins and the season closes once more. Blank lines and those
that start with `#` are skipped. A line ends with LF, CR LF or a bare CR, in any mixture.

A validator that's shown a request and hasn't endorsed it gets the first reason that applies:
`cut off`, `illegal move`, an input that `is spent`, `is unknown` or `is Bo's` in its own ledger, or
`rival on line 4`.

A replaced validator's endorsements still count. If it was honest, the new one is handed those of
the open season, so it reports them and refuses their rivals. Otherwise a final action could be
lost. If it was the liar, the new one is handed none, and the script has no liar from then on.

Illegal moves and thefts are played. A malformed or misplaced line, an unknown player or validator,
or a craft that misnames its piece is not: the first such line is named, and nothing is played. A
misworded request is shown its right form. An unknown player or validator is only blamed, by name,
if the line's form is otherwise right.

## What's proved
`stet prove` checks the claims in the source, which then hold for every input.

### For the whole campaign
These hold for any number of seasons, any size of committee, any order of messages and anything that
fewer than a fifth of the validators do, including replaying earlier seasons (src/guarantees.stet,
which builds on src/safety.stet). An action *counts* if a quorum endorsed it, even if nobody
published that, or if a checkpoint kept it.

- No two actions that count use the same version of a piece, in one season or in different ones.
- A checkpoint keeps every action of its season that a quorum endorsed. It may also keep one that
  fell short, so a frozen piece may be consumed and not freed.
- A checkpoint never frees a version that was consumed by an action that counts: no honest validator
  endorses a later season's action on it.
- Nothing counts that only liars endorsed.
- A validator's or a player's ledger has only actions that count, and has all of those from the
  seasons that it has left.
- No two nodes differ on a season's checkpoint, on which action consumed a version, or on who owns
  one. A season never has two checkpoints with a quorum of votes.
- A node consumes a version only by an action that its owner signed.

**Where these proofs stop.** They assume that signatures can't be forged: whatever bears a
player's or an honest validator's name is something that they really signed, in some season. Private
types and the limits in package.stet see to that, and no proof follows a signature across the
network. They also assume that players know the real committee, and that the liars are few enough.
A simulation's or a script's validators are proved to share one committee that can withstand a liar,
but that the liar speaks for just one seat is only tested.

### For a script
The proofs above cover scripts too. With `replace`, they depend on an honest validator handing over
its record of what it signed, and wouldn't hold for a replacement that started blank. They don't
depend on the liar's replacement being honest. These hold as well (src/stage.stet, src/seat.stet):

- A request's endorsers are exactly the seats whose own records say that they signed it, and it's
  final exactly when they make a quorum.
- Two rivals in a season are never both final, whoever is replaced and however often.
- A replacement is connected and honest, the old one's endorsements still count, and no other seat
  changes.
- A replaced liar never lies again: an honest seat stays honest, and sends only the endorsements,
  reports and votes that it has on record.
- No request, close, cut, or other validator's join or replacement changes a cut validator at all,
  and it sends nothing.
- A close is refused exactly when less than a quorum is connected, and then it changes nothing.

**Where these proofs stop.** It's only tested that each line is played as it's written, including
who's shown a request and whether its certificate is hidden, and that the printed rows say what
happened. That the liar records what it signs is only tested too.

### For each honest node
- A validator keeps a record of every endorsement, report and vote that it signs, and never sends
  one that isn't on record. The record is never dropped or rolled back.
- It votes at most once in a round, and only on a quorum of reports from that season and round.
- Its endorsements lapse only when it has applied their season's checkpoint, with a quorum's votes.
  When it's sent that decision, the next season opens with nothing frozen.
- It endorses a player's legal request for this season, on pieces that its ledger says are theirs,
  unless the season has closed or a rival came first.
- An action consumes all of its pieces or none, and names none twice. Its inputs leave play. Its
  outputs have never existed before, and have the owner and strength that the rules give them. Every
  other piece stays as it was, and a version that's consumed stays consumed by that action.
- A certificate is made for the very statement that its signers signed. When a validator is sent a
  valid one for this season's action, it applies it, or holds it only while an input is unknown.
- A validator or a player answers a request, an action's certificate or a question with at most one
  message, and anything else with at most one broadcast, plus a copy for a gift's new owner.

### For the audit
A run exits with 0 only if the audit found nothing. The audit is given the simulator's record of
what was sent, and each honest validator's own final state. Making that record and summing up those
states are only tested. So are what the audit looks for and the lines that report it.

## What's checked at run time
- A node checks that it can apply each certified action and each checkpoint: the moves are legal in
  its ledger, and a checkpoint has the actions that made its actions' inputs. It would panic
  otherwise.
- A script checks that each close decides in one round, and that a validator that didn't endorse has
  a reason.
- The audit checks the first five rules in NOTES.md at the end of every run, scripted or not.

## What's only tested
`stet test --scripts` runs the tests. They check the following, and no proof does.

- Every season closes, freed pieces do get used again, and nobody can freeze an honest player's
  pieces.
- The right moves are legal. Only the owner's rights and naming no piece twice are proved.
- A player's client gathers endorsements and publishes its certificates, and a node fetches the ones
  that it missed.
- The liar and the cheaters keep misbehaving in later seasons. The tests also have a liar of their
  own, which replays earlier seasons' messages and signs their proposals again, and a campaign with
  two liars on a network that keeps splitting.
- A script is read correctly, its reasons, `frozen` rows and closes' rows are right, and a validator
  catches up after a cut or a replacement. Random scripts are compared with a slow model
  (src/script_model.tests).
- A frozen version can't be spent without the liar's help. In random scripts, the validators are
  asked to make every request on it final. Simulations' freezes are compared with a slow model.
- Large campaigns and long scripts finish in seconds (test/sizes.sh, test/long_scripts.sh), and the
  memory to play a request grows in step with its pieces.
- The network, the record of what was sent, the list of freezes and all that's printed are right.
  test/histories.sh works out the owners, the strengths and each freeze's outcome again from the
  printed rows.

## Limits and measured figures
Signatures are simulated by private types, with no cryptography.

In deciding what's frozen, an input that doesn't exist yet is assumed to be one that may still be
made. So if it never can be, a version may be stuck for the season without being called frozen.
NOTES.md has the exact rule.

No simulation or script is refused for its size, so a huge one runs until memory runs out. The
figures here were measured by hand.

In a simulation, ten thousand seasons take about 6 seconds and 0.5 GB. Every player keeps a whole
ledger, so memory grows with the square of their number: a thousand take about 2.5 GB for three
seasons. Time grows with the cube of the number of validators, and 400 take about 4 seconds.

In a script, memory grows in step with the number of pieces in a request. But each of their
histories repeats that request, so the output, and the time, grow with its square. Closes are slow
with a hundred validators: each takes about 6 ms, even if its season is empty.

| Script | Validators | Time | Memory | Output |
|-|-:|-:|-:|-:|
| 10,000 crafts | 6 | 0.15 s | 70 MB | |
| 2,000 crafts, and a line that combines them all | 6 | 0.3 s | 16 MB | 55 MB |
| The same with 4,000 | 6 | 1 s | 32 MB | 220 MB |
| The same with 9,999 | 6 | 6 s | 90 MB | 1.4 GB |
| 30 pieces passed back and forth for 10,000 lines | 6 | 2.5 s | 0.8 GB | 150 MB |
| 10,000 crafts | 100 | 15 s | 2.6 GB | |
| 5,000 crafts, with a close after each | 100 | 35 s | 0.7 GB | |
| 10,000 closes | 100 | 1 minute | 0.8 GB | |

## Finding your way in the code
NOTES.md lists the rules that must always hold, and the smaller ones that this page leaves out. The
code is in src/.

- Start with pledges.stet, which has all that a validator may sign and holds its key, and
  checkpoints.stet. The nodes are validator.stet and client.stet.
- campaign.stet runs the nodes in a simulation. For a script, script.stet reads it, stage.stet runs
  the validators, and playback.stet words each step.
- wiretap.stet watches all that's sent, and knows whom each endorsement binds. Its roster
  (roster.stet) says who was honest in each season, and freezes.stet works from the two.
- Both kinds of run end in a record (record.stet), which audit.stet checks and chronicle.stet
  prints.
