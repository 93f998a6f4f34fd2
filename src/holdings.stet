// What the final actions, hidden or not, have done to the pieces. Unlike a ledger, it still knows
// how they stood as each earlier season ended.
import ./actions { Action, PlayerId, Version }
import ./ledger { dealt_forge, outputs }

data Holding { owner: PlayerId, since: Size }

// Each `since` is the first season in which that was so.
pub type Holdings {
  pub readonly player_count: Size,
  made: Map<Version, Holding>,
  spent_since: Map<Version, Size> = Map(),
}

pub fn Holdings.new(player_count: Size) -> Holdings {
  var made = Map<Version, Holding>()
  for owner in 0..player_count { made[dealt_forge(owner)] = Holding { owner, since: 1 } }
  Holdings { player_count, made }
}

// Notes that the action is final from this season on, unless it already was.
pub fn Holdings.add(edit self, action: Action, since: Size) {
  if @spent_since.has(action.inputs[0]) { return }

  owner = if action.move is :give(to) { to } else { action.player }
  for input in action.inputs { @spent_since[input] = since }
  for output in outputs(action) { @made[output] = Holding { owner, since } }
}

// True if any input is spent or another player's, as the action's season stands or as it ended. One
// that doesn't exist yet may still be made.
pub fn Holdings.rules_out(self, action: Action) -> Bool {
  action.inputs.any(input => {
    (@spent_since.get(input) is some(since) and since <= action.season)
      or (@made.get(input) is some(held)
        and held.since <= action.season
        and held.owner != action.player)
  })
}
