// What players can rely on for the whole campaign. It builds on the proofs about each season in
// safety.stet, and has the same assumptions. Nothing here runs.
import ./actions { Action, conflict, overlap }
import ./checkpoints { Vote }
import ./pledges { Pledges }
import ./safety {
  World, certified_vote_is_decided, decided_checkpoint_is_sound, decisions_agree,
  final_action_has_honest_endorser, final_actions_never_conflict,
}

// An action counts if a quorum has endorsed it, or if a checkpoint kept it though it fell short.
pub spec fn counts(world: World, action: Action) -> Bool {
  world.is_final(action) or any decision: Vote {
    world.is_decided(decision) and decision.checkpoint.kept.has(action)
  }
}

// A season's checkpoint keeps exactly those of its actions that count.
pub proof fn checkpoint_keeps_all_that_counts(world: World, decision: Vote, action: Action) {
  require world.meets_assumptions(), world.is_decided(decision)

  claim decision.checkpoint.kept.has(action)
    == (counts(world, action) and action.season == decision.season)

  decided_checkpoint_is_sound(world, decision)
  prove every other: Vote {
    if world.is_decided(other)
        and other.checkpoint.kept.has(action)
        and action.season == decision.season {
      decision.checkpoint.kept.has(action)
    }
  } by {
    decided_checkpoint_is_sound(world, other)
    decisions_agree(world, decision, other)
  }
}

// A checkpoint never frees a consumed version: no honest validator endorses a later action on it.
pub proof fn consumed_version_is_never_freed(
  world: World,
  spent: Action,
  pledges: Pledges,
  later: Action,
) {
  require world.meets_assumptions(), counts(world, spent)
  require any _, honest in world.honest { identical(honest, pledges) }
  require pledges.endorsements.has(later), spent.season < later.season

  claim not overlap(spent, later)

  // The validator has left that season, by a decision that keeps the action.
  has_honest_endorser(world, spent)
  decision = pledges.decisions[spent.season - 1]
  certified_vote_is_decided(world, decision)
  checkpoint_keeps_all_that_counts(world, decision.statement.value, spent)
}

// Each version of a piece is consumed by at most one action, in all of the seasons together.
pub proof fn no_version_is_consumed_twice(world: World, a: Action, b: Action) {
  require world.meets_assumptions(), counts(world, a), counts(world, b)

  claim not conflict(a, b)

  if a.season < b.season {
    no_overlap_across_seasons(world, a, b)
  } else if b.season < a.season {
    no_overlap_across_seasons(world, b, a)
  } else if world.is_final(a) and world.is_final(b) {
    final_actions_never_conflict(world, a, b)
  } else {
    // A checkpoint keeps one of them, and so it keeps both.
    prove every decision: Vote {
      if world.is_decided(decision)
          and (decision.checkpoint.kept.has(a) or decision.checkpoint.kept.has(b)) {
        not conflict(a, b)
      }
    } by {
      checkpoint_keeps_all_that_counts(world, decision, a)
      checkpoint_keeps_all_that_counts(world, decision, b)
      decided_checkpoint_is_sound(world, decision)
    }
  }
}

proof fn no_overlap_across_seasons(world: World, earlier: Action, later: Action) {
  require world.meets_assumptions(), counts(world, earlier), counts(world, later)
  require earlier.season < later.season

  claim not overlap(earlier, later)

  has_honest_endorser(world, later)
  prove every _, pledges in world.honest {
    if pledges.endorsements.has(later) { not overlap(earlier, later) }
  } by {
    consumed_version_is_never_freed(world, earlier, pledges, later)
  }
}

proof fn has_honest_endorser(world: World, action: Action) {
  require world.meets_assumptions(), counts(world, action)

  claim any _, pledges in world.honest { pledges.endorsements.has(action) }

  if world.is_final(action) { final_action_has_honest_endorser(world, action) }
  prove every decision: Vote {
    if world.is_decided(decision) { world.is_sound(decision.season, decision.checkpoint) }
  } by {
    decided_checkpoint_is_sound(world, decision)
  }
}
