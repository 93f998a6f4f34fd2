// Watches all that's sent, even what's lost. No node knows this much, but it's what says which
// actions are really final.
import ./actions { Action }
import ./committee { ValidatorId }
import ./messages { Message, Tick }

pub data Sighting {
  is_requested: Bool = false,  // by the player whom the action names
  endorsers: Set<ValidatorId> = Set(),
  final_at: Tick? = none,      // when a quorum had endorsed it
  is_published: Bool = false,  // whether anyone sent its certificate
}

pub type Wiretap { quorum: Size, pub readonly sightings: Map<Action, Sighting> = Map() }

pub fn Wiretap.new(quorum: Size) -> Wiretap { Wiretap { quorum } }

pub fn Wiretap.observe(edit self, message: Message, now: Tick) {
  match message {
    :request(request) => if request.signer == :player(request.statement.player) {
      @sightings.get_or_insert(request.statement.value, Sighting {}).is_requested = true
    }
    :endorsement(endorsement) => if endorsement.signer is :validator(member) {
      edit sighting = @sightings.get_or_insert(endorsement.statement.value, Sighting {})
      if sighting.endorsers.add(member) and sighting.endorsers.size == @quorum {
        sighting.final_at = now
      }
    }
    :final(certificate) =>
      @sightings.get_or_insert(certificate.statement.value, Sighting {}).is_published = true
    :report(_) | :proposal(_) | :vote(_) | :decision(_) | :want_origin(_) | :want_decision(_) => {}
  }
}
