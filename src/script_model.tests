// A slow model of a script, written from the rules' words. It has no messages or signatures, and
// shares only the names of things with the program.
import random
import ./actions { Action, Inputs, Move, PieceId, Version }
import ./names

data Entry {
  action: Action,
  line: Size,
  endorsers: Set<Size> = Set(),
  backers: Set<Size> = Set(),  // the seats in which an honest validator endorsed it
}

pub type Model {
  size: Size,
  liar: Size?,
  is_tight: Bool,
  cut: Set<Size> = Set(),
  season: Size = 1,
  settled: List<Action> = [],  // by a sent certificate or a checkpoint
  entries: List<Entry> = [],   // this season's requests
  pub readonly script: List<Text>,
  pub readonly printed: List<Text> = [],
  pub readonly frozen: Set<(Size, Version)> = Set(),  // as each season ended
}

const player_count = 3

// Writes a random script, and works out what its steps print. In a tight one, many requests are
// shown to just enough validators to win or to block, or to the liar alone.
pub fn random_script(
  seed: Int,
  size: Size,
  has_liar: Bool,
  step_count: Size,
  replaces: Bool,
  is_tight: Bool = false,
) -> Model {
  var rng = random.new(seed)
  liar: Size? = if has_liar { rng.below(size) } else { none }
  liar_line = if liar is some(member) { "liar V{member + 1}" } else { "" }
  var model = Model {
    size,
    liar,
    is_tight,
    script: [liar_line, "players {player_count}", "validators {size}"],
  }

  for _ in 0..step_count {
    if replaces and rng.chance(0.15) { model.replace(rng.below(size)) }
    model.take_random_step(edit rng)
  }

  model.cut.clear()
  model.close("end")
  model
}

fn Model.replace(edit self, member: Size) {
  @script.push("replace V{member + 1}")
  @printed.push("{@script.size}: V{member + 1} is replaced")
  @cut.swap_remove(member)
  if member == @liar { @liar = none }
}

fn Model.take_random_step(edit self, edit rng: random.Rng) {
  match rng.below(20) {
    0 | 1 => {
      member = rng.below(@size)
      @script.push("cut V{member + 1}")
      @cut.add(member)
    }
    2 | 3 => {
      member = rng.choice(@cut.keys()) else 0
      @script.push("join V{member + 1}")
      @cut.swap_remove(member)
    }
    4 | 5 => {
      @script.push("close")
      @close("{@script.size}")
    }
    else => {
      action = @random_action(edit rng)
      is_to_all = rng.chance(if @is_tight { 0.1 } else { 0.5 })
      shown_to = if is_to_all { @members() } else { @random_audience(edit rng) }
      is_hidden = rng.chance(0.25)
      audience = if is_to_all { "" } else { ", shown to {names.validators(shown_to)}" }
      @script.push("{names.action(action)}{audience}{if is_hidden { ", hidden" } else { "" }}")
      @request(action, shown_to.sorted(), is_hidden)
    }
  }
}

fn Model.random_audience(self, edit rng: random.Rng) -> List<Size> {
  if not @is_tight { return rng.sample(@members(), rng.between(1, @size)) }

  match rng.below(3) {
    0 => [@liar else 0]
    1 => @members()[..@max_liars()]
    else => @members()[@max_liars()..]
  }
}

// Most are fair. The rest are repeats, thefts, replays, illegal or on pieces that aren't made yet.
fn Model.random_action(self, edit rng: random.Rng) -> Action {
  if rng.chance(0.2) and rng.choice(@entries) is some(entry) { return entry.action }

  player = rng.below(player_count)
  all = owners(@settled + @entries.map(entry => copy entry.action)).keys()
  own = all.filter(version => @fault(version, player) is none)
  pool = if own.is_empty() or rng.chance(0.2) { all } else { own }
  inputs: Inputs =
    List.filled_by(if rng.chance(0.6) { 1 } else { 2 }, _ => pool[rng.below(pool.size)])
  is_craft = rng.chance(if inputs[0].piece.serial == 0 { 0.8 } else { 0.05 })
  is_combine = rng.chance(if inputs.size > 1 { 0.6 } else { 0.05 })
  move: Move = if is_craft {
    :craft
  } else if is_combine {
    :combine
  } else {
    :give(rng.below(player_count))
  }

  Action { season: @season, player, move, inputs: Frozen.of(inputs) }
}

fn Model.members(self) -> List<Size> { List.filled_by(@size, member => member) }

fn Model.max_liars(self) -> Size { (@size - 1) / 5 }

fn Model.quorum(self) -> Size { @size - @max_liars() }

fn Model.request(edit self, action: Action, shown_to: [Size], is_hidden: Bool) {
  line = @script.size
  if not @entries.any(entry => entry.action == action) { @entries.push(Entry { action, line }) }
  at = @entries.find_where(entry => entry.action == action) else panic("it was just added")

  var rows = Map<Text, List<Size>>()
  for member in shown_to {
    if @objection(member, action) is some(reason) {
      if not @entries[at].endorsers.has(member) { rows.get_or_insert(reason, []).push(member) }
    } else {
      @entries[at].endorsers.add(member)
      if member != @liar { @entries[at].backers.add(member) }
    }
  }

  endorsers = @entries[at].endorsers.keys()
  is_final = endorsers.size >= @quorum()
  status = if is_final { "final" } else { "short" }
  @printed.push(
    "{line}: {names.action(action)}: {status}, endorsed by {names.validators(endorsers)}"
  )
  for reason, members in rows { @printed.push("  {names.validators(members)}: {reason}") }

  frozen =
    Set.of(action.inputs.filter(input => @is_frozen(input))).map(input => names.version(input))
  if frozen.size > 0 { @printed.push("  frozen: {frozen.join(", ")}") }
  if is_final and not is_hidden { @settled.push_unique(action) }
}

// Every connected validator has heard all that's settled, so one ledger does for them all.
fn Model.objection(self, member: Size, action: Action) -> Text? {
  if @cut.has(member) { return "cut off" }
  if member == @liar { return none }
  if not is_legal(action) { return "illegal move" }
  for input in action.inputs {
    if @fault(input, action.player) is some(fault) { return "{names.version(input)} is {fault}" }
  }

  for input in action.inputs {
    for entry in @entries {
      if entry.action != action and entry.backers.has(member) and entry.action.inputs.has(input) {
        return "rival on line {entry.line}"
      }
    }
  }

  none
}

fn is_legal(action: Action) -> Bool {
  count = action.inputs.size
  forge_count = action.inputs.count(input => input.piece.serial == 0)
  Set.of(action.inputs.map(input => input.piece)).size == count and match action.move {
    :craft => count == 1 and forge_count == 1
    :combine => count >= 2 and forge_count == 0
    :give(to) => to != action.player
  }
}

fn Model.fault(self, version: Version, player: Size) -> Text? {
  if @settled.any(action => action.inputs.has(version)) { return "spent" }
  owner = owners(@settled).get(version) else return "unknown"
  if owner == player { none } else { "{names.player(owner)}'s" }
}

// Who got each version that was dealt, or that these actions make.
fn owners(actions: [Action]) -> Map<Version, Size> {
  var owners = Map<Version, Size>()
  for player in 0..player_count {
    owners[Version { piece: PieceId { forge: player, serial: 0 }, number: 1 }] = player
  }

  for action in actions {
    first = action.inputs[0]
    owner = if action.move is :give(to) { to } else { action.player }
    for input in if action.move is :give(_) { action.inputs[..] } else { action.inputs[..1] } {
      owners[Version { ..input, number: input.number + 1 }] = owner
    }

    if action.move is :craft {
      owners[Version { piece: PieceId { ..first.piece, serial: first.number }, number: 1 }] = owner
    }
  }

  owners
}

// No action on it, old or new, could reach a quorum without more help from the liar.
fn Model.is_frozen(self, version: Version) -> Bool {
  with_quorum = @entries.filter(entry => entry.endorsers.size >= @quorum())
  final = @settled + with_quorum.map(entry => copy entry.action)
  @free([version]).size < @quorum() and @entries.all(entry => {
    not entry.action.inputs.has(version)
      or entry.endorsers.union(Set.of(@free(entry.action.inputs))).size < @quorum()
      or is_hopeless(entry.action, final)
  })
}

// It's illegal, or the other final actions have spent an input or made it another player's.
pub fn is_hopeless(action: Action, final: [Action]) -> Bool {
  others = final.filter(other => other != action)
  not is_legal(action) or action.inputs.any(input => {
    others.any(other => other.inputs.has(input))
      or (owners(others).get(input) is some(owner) and owner != action.player)
  })
}

fn Model.free(self, versions: [Version]) -> List<Size> {
  @members().filter(
    member => member != @liar and not @entries.any(entry => {
      entry.backers.has(member) and entry.action.inputs.any(input => versions.has(input))
    })
  )
}

fn Model.close(edit self, label: Str) {
  connected = @members().filter(member => not @cut.has(member))
  if connected.size < @quorum() {
    @printed.push("{label}: too few to close")
    return
  }

  @printed.push("{label}: season {@season} closes")
  for input in @entries.flat_map(entry => copy entry.action.inputs) {
    if @is_frozen(input) { @frozen.add((@season, input)) }
  }

  for entry in replace(edit @entries, []) {
    lacking = connected.filter(member => not entry.backers.has(member))
    is_kept = lacking.size <= 2 * @max_liars()
    if is_kept { @settled.push_unique(entry.action) }
    fate = if is_kept { "kept" } else { "dropped" }
    @printed.push("  line {entry.line} {fate}, left out by {names.validators(lacking)}")
  }

  @season += 1
}
