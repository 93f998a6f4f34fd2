// The validators, and how many of them it takes to decide something or to rule it out.

// Validators are numbered from 0.
pub type ValidatorId = Size

// Fewer than six can't withstand a liar.
pub type ValidatorCount = Int
  where it >= 6 and Size.of(it) is not none, "must be at least 6, and not too large"

pub type Committee { pub readonly members: List<ValidatorId> }
  claim @members.size > 0
  claim every at, member in @members { member == at }

pub fn Committee.new(size: Size) -> Committee {
  require size > 0

  claim result.members.size == size

  Committee { members: List.filled_by(size, member => member) }
}

// How many liars the rules can withstand. It's under a fifth, and not the usual third, because one
// round of endorsements is final, and a checkpoint has to find every final action without hearing
// from everyone.
pub fn Committee.max_liars(self) -> Size {
  claim 5 * result < @members.size <= 5 * (result + 1)

  (@members.size - 1) / 5
}

// A quorum is as large as it can be without needing a liar's help.
pub fn Committee.quorum(self) -> Size { @members.size - @max_liars() }

// How many validators have to deny something to show that it has no quorum. Fewer could be just the
// ones who were outside the quorum, and liars who were inside it.
pub fn Committee.veto(self) -> Size { 2 * @max_liars() + 1 }

// Any two quorums share an honest member.
pub proof fn quorums_overlap(
  committee: Committee,
  in_first: fn(ValidatorId) -> Bool,
  in_second: fn(ValidatorId) -> Bool,
  lies: fn(ValidatorId) -> Bool,
) {
  require committee.members.count(in_first) >= committee.quorum()
  require committee.members.count(in_second) >= committee.quorum()
  require committee.members.count(lies) <= committee.max_liars()

  claim any member in committee.members {
    in_first(member) and in_second(member) and not lies(member)
  }

  count_both(committee.members, in_first, in_second)
}

// What a quorum has signed can't be vetoed, since only the liars in it would deny it.
pub proof fn quorum_is_never_vetoed(
  committee: Committee,
  signed: fn(ValidatorId) -> Bool,
  denies: fn(ValidatorId) -> Bool,
  lies: fn(ValidatorId) -> Bool,
) {
  require committee.members.count(signed) >= committee.quorum()
  require committee.members.count(lies) <= committee.max_liars()
  require every member in committee.members {
    lies(member) or not (signed(member) and denies(member))
  }

  claim committee.members.count(denies) < committee.veto()

  count_both(committee.members, signed, denies)
}

// Two groups that are each too small for a veto can't cover a quorum.
pub proof fn quorum_outnumbers_two_minorities(
  committee: Committee,
  in_quorum: fn(ValidatorId) -> Bool,
  in_first: fn(ValidatorId) -> Bool,
  in_second: fn(ValidatorId) -> Bool,
) {
  require committee.members.count(in_quorum) >= committee.quorum()
  require committee.members.count(in_first) < committee.veto()
  require committee.members.count(in_second) < committee.veto()

  claim any member in committee.members {
    in_quorum(member) and not in_first(member) and not in_second(member)
  }

  count_both(committee.members, member => not in_first(member), member => not in_second(member))
}

proof fn count_both(
  members: [ValidatorId],
  first: fn(ValidatorId) -> Bool,
  second: fn(ValidatorId) -> Bool,
) {
  claim members.count(member => first(member) and second(member))
    >= members.count(first) + members.count(second) - members.size

  if members.size > 0 { count_both(members[..members.size - 1], first, second) }
}
