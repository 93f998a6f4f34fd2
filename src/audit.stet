// Checks a finished run against the rules in NOTES.md. It works from what was sent and what each
// validator ended with, and doesn't ask the nodes' own rules.
import ./actions { Action, PlayerId, Version }
import ./checkpoints { Checkpoint }
import ./ledger { dealt_forge, outputs }
import ./wiretap { Sighting }

// What one honest validator ended with.
pub data Ending { checkpoints: List<Checkpoint>, owners: Map<Version, PlayerId> }

pub data Evidence { player_count: Size, sightings: Map<Action, Sighting>, endings: List<Ending> }

pub table Violation | message: Str {
  double_spend      | "a version of a piece was consumed by two final actions"
  wrong_pieces      | "a validator's pieces aren't what the kept actions leave"
  final_dropped     | "a checkpoint dropped a final action"
  disagreement      | "honest validators adopted different checkpoints"
  theft             | "a piece was used without its owner's request"
}

pub fn violations(evidence: Evidence) -> List<Violation> {
  checkpoints = evidence.endings[0].checkpoints
  kept = checkpoints.flat_map(checkpoint => copy checkpoint.kept)
  endorsed = evidence.sightings.filter((_, sighting) => sighting.has_quorum()).keys()
  final = Set.of(kept + endorsed).keys()
  owners = owners_ever(evidence.player_count, kept)

  Violation.all.filter(violation => match violation {
    :double_spend => has_double_spend(final)
    :wrong_pieces => {
      consumed = Set.of(kept.flat_map(action => copy action.inputs))
      left = owners.filter((version, _) => not consumed.has(version))
      evidence.endings.any(ending => ending.owners != left)
    }
    :final_dropped => not Set.of(kept).has_all(Set.of(endorsed))
    :disagreement => evidence.endings.any(ending => ending.checkpoints != checkpoints)
    :theft => kept.any(action => {
      evidence.sightings.get(action)?.is_requested != true
        or action.inputs.any(input => owners.get(input) != action.player)
    })
  })
}

fn has_double_spend(actions: [Action]) -> Bool {
  inputs = actions.flat_map(action => copy action.inputs)
  Set.of(inputs).size != inputs.size
}

// Returns the owner of every version that was dealt, or made by one of these actions.
fn owners_ever(player_count: Size, actions: [Action]) -> Map<Version, PlayerId> {
  var owners = Map<Version, PlayerId>()
  for player in 0..player_count { owners[dealt_forge(player)] = player }
  for action in actions {
    owner = if action.move is :give(to) { to } else { action.player }
    for output in outputs(action) { owners[output] = owner }
  }

  owners
}
