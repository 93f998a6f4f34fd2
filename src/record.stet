// What a finished run leaves, whether it was simulated or scripted. The audit and the chronicle
// work from this alone.
import ./audit { Ending, Evidence }
import ./checkpoints { Vote }
import ./freezes { Freeze, find_freezes }
import ./ledger { Ledger }
import ./replica { Replica }
import ./signatures { Certificate }
import ./wiretap { Wiretap }

pub data Record {
  wiretap: read Wiretap,
  replicas: List<read Replica>,  // one for each validator that was honest at the end
  seasons: Size,                 // how many were played
  time_unit: Str,                // what the wiretap's times count
}

// The pieces and the decisions as the first honest validator has them. The audit compares the
// others'.
pub fn Record.ledger(self) -> read Ledger { @replicas[0].ledger }

pub fn Record.decisions(self) -> [Certificate<Vote>] { @replicas[0].decisions[..@seasons] }

pub fn Record.freezes(self) -> List<Freeze> { find_freezes(@wiretap) }

pub fn Record.evidence(self) -> Evidence {
  // The audit gets all that was sent, and each honest validator's own ending.
  claim identical(result.sightings, @wiretap.sightings)
    and result.player_count == @wiretap.player_count
  claim result.endings.size == @replicas.size
  claim every at, replica in @replicas {
    identical(result.endings[at], ending_of(replica, @seasons))
  }

  endings = @replicas.map(replica => ending_of(replica, @seasons))
  Evidence { player_count: @wiretap.player_count, sightings: @wiretap.sightings, endings }
}

fn ending_of(replica: Replica, seasons: Size) -> Ending {
  // While a simulation's slowest validator catches up, the others may close more seasons, which are
  // empty.
  decisions = replica.decisions[..seasons]
  Ending {
    checkpoints: decisions.map(decision => copy decision.statement.checkpoint),
    owners: Map.of(replica.ledger.pieces.entry_list(), entry => (entry.key, entry.value.owner)),
  }
}
