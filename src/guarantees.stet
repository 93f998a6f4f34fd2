// What players can rely on for the whole campaign. It builds on the proofs about each season in
// safety.stet, and has the same assumptions. Nothing here runs.
import ./actions { Action, Version, conflict, overlap }
import ./checkpoints { Vote }
import ./ledger { source_of }
import ./pledges { Pledges, is_requested }
import ./replica { Replica }
import ./safety {
  World, certified_action_is_final, certified_vote_is_decided, decided_checkpoint_is_sound,
  decisions_agree, final_actions_never_conflict,
}

// An action counts if a quorum has endorsed it, or if a checkpoint kept it though it fell short.
pub spec fn counts(world: World, action: Action) -> Bool {
  world.is_final(action) or any decision: Vote {
    world.is_decided(decision) and decision.checkpoint.kept.has(action)
  }
}

// A season's checkpoint keeps exactly those of its actions that count.
pub proof fn checkpoint_keeps_all_that_counts(world: World, decision: Vote, action: Action) {
  require world.meets_assumptions(), world.is_decided(decision)

  claim decision.checkpoint.kept.has(action)
    == (counts(world, action) and action.season == decision.season)

  decided_checkpoint_is_sound(world, decision)
  prove every other: Vote {
    if world.is_decided(other)
        and other.checkpoint.kept.has(action)
        and action.season == decision.season {
      decision.checkpoint.kept.has(action)
    }
  } by {
    decided_checkpoint_is_sound(world, other)
    decisions_agree(world, decision, other)
  }
}

// A checkpoint never frees a consumed version: no honest validator endorses a later action on it.
pub proof fn consumed_version_is_never_freed(
  world: World,
  spent: Action,
  pledges: Pledges,
  later: Action,
) {
  require world.meets_assumptions(), counts(world, spent)
  require any _, honest in world.honest { identical(honest, pledges) }
  require pledges.endorsements.has(later), spent.season < later.season

  claim not overlap(spent, later)

  // The validator has left that season, by a decision that keeps the action.
  has_honest_endorser(world, spent)
  decision = pledges.decisions[spent.season - 1]
  certified_vote_is_decided(world, decision)
  checkpoint_keeps_all_that_counts(world, decision.statement.value, spent)
}

// Each version of a piece is consumed by at most one action, in all of the seasons together.
pub proof fn no_version_is_consumed_twice(world: World, a: Action, b: Action) {
  require world.meets_assumptions(), counts(world, a), counts(world, b)

  claim not conflict(a, b)

  if a.season < b.season {
    no_overlap_across_seasons(world, a, b)
  } else if b.season < a.season {
    no_overlap_across_seasons(world, b, a)
  } else if world.is_final(a) and world.is_final(b) {
    final_actions_never_conflict(world, a, b)
  } else {
    // A checkpoint keeps one of them, and so it keeps both.
    prove every decision: Vote {
      if world.is_decided(decision)
          and (decision.checkpoint.kept.has(a) or decision.checkpoint.kept.has(b)) {
        not conflict(a, b)
      }
    } by {
      checkpoint_keeps_all_that_counts(world, decision, a)
      checkpoint_keeps_all_that_counts(world, decision, b)  // Either may be the one that it keeps.
      decided_checkpoint_is_sound(world, decision)
    }
  }
}

// A validator's or a player's replica, which has the same committee and holds no forged signature.
pub spec fn belongs_to(replica: Replica, world: World) -> Bool {
  identical(replica.committee, world.committee)
    and (every certificate in replica.accepted { world.has_real_endorsements(certificate) })
    and every decision in replica.decisions { world.has_real_votes(decision) }
}

// A node applies only actions that count, and has all of those from the seasons that it has left.
pub proof fn node_has_what_counts(world: World, replica: Replica, action: Action) {
  require world.meets_assumptions(), belongs_to(replica, world)

  claim if replica.ledger.applied.has(action) { counts(world, action) }
  claim if counts(world, action) and action.season < replica.season() {
    replica.ledger.applied.has(action)
  }

  prove every certificate in replica.accepted { world.is_final(certificate.statement.value) } by {
    certified_action_is_final(world, certificate)
  }

  prove every decision in replica.decisions { world.is_decided(decision.statement.value) } by {
    certified_vote_is_decided(world, decision)
  }

  if counts(world, action) and action.season < replica.season() {
    has_honest_endorser(world, action)
    checkpoint_keeps_all_that_counts(
      world,
      replica.decisions[action.season - 1].statement.value,
      action,
    )
  }
}

// No two nodes ever differ on how a season ended.
pub proof fn nodes_agree_on_checkpoints(world: World, a: Replica, b: Replica, at: Size) {
  require world.meets_assumptions(), belongs_to(a, world), belongs_to(b, world)
  require at < a.decisions.size, at < b.decisions.size

  claim a.decisions[at].statement.checkpoint == b.decisions[at].statement.checkpoint

  certified_vote_is_decided(world, a.decisions[at])
  certified_vote_is_decided(world, b.decisions[at])  // Each node's is a real decision.
  decisions_agree(world, a.decisions[at].statement.value, b.decisions[at].statement.value)
}

// No two nodes ever differ on which action consumed a version.
pub proof fn nodes_agree_on_consumers(world: World, a: Replica, b: Replica, version: Version) {
  require world.meets_assumptions(), belongs_to(a, world), belongs_to(b, world)

  claim if a.ledger.applied.holder(version) is some(first)
      and b.ledger.applied.holder(version) is some(second) {
    first == second
  }

  if a.ledger.applied.holder(version) is some(first)
      and b.ledger.applied.holder(version) is some(second) {
    node_has_what_counts(world, a, first)
    node_has_what_counts(world, b, second)
    no_version_is_consumed_twice(world, first, second)
  }
}

// No two nodes ever differ on whose a version is.
pub proof fn nodes_agree_on_owners(world: World, a: Replica, b: Replica, version: Version) {
  require world.meets_assumptions(), belongs_to(a, world), belongs_to(b, world)

  claim if a.ledger.pieces.get(version) is some(first)
      and b.ledger.pieces.get(version) is some(second) {
    first.owner == second.owner
  }

  if source_of(version) is some(source) { nodes_agree_on_consumers(world, a, b, source) }
}

// Nobody moves my piece but me: a node consumes a version only on a request that its owner signed.
pub proof fn only_its_owner_moves_a_piece(world: World, replica: Replica, version: Version) {
  require world.meets_assumptions(), belongs_to(replica, world)

  claim if replica.ledger.applied.holder(version) is some(action) {
    replica.ledger.owner_of(version) == action.player
      and any _, pledges in world.honest { is_requested(pledges.requests, action) }
  }

  if replica.ledger.applied.holder(version) is some(action) {
    node_has_what_counts(world, replica, action)
    has_honest_endorser(world, action)
  }
}

proof fn no_overlap_across_seasons(world: World, earlier: Action, later: Action) {
  require world.meets_assumptions(), counts(world, earlier), counts(world, later)
  require earlier.season < later.season

  claim not overlap(earlier, later)

  has_honest_endorser(world, later)
  prove every _, pledges in world.honest {
    if pledges.endorsements.has(later) { not overlap(earlier, later) }
  } by {
    consumed_version_is_never_freed(world, earlier, pledges, later)
  }
}

// The liars can't make an action count by themselves.
pub proof fn has_honest_endorser(world: World, action: Action) {
  require world.meets_assumptions(), counts(world, action)

  claim any _, pledges in world.honest { pledges.endorsements.has(action) }

  prove every decision: Vote {
    if world.is_decided(decision) { world.is_sound(decision.season, decision.checkpoint) }
  } by {
    decided_checkpoint_is_sound(world, decision)
  }
}
