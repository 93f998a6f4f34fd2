// Who lies, and until when. This is the one place to ask who was honest in a season.
import ./committee { Committee, ValidatorId }

pub type Roster {
  pub readonly committee: Committee,
  pub readonly liar_seat: ValidatorId?,  // where the liar sits, or sat until it was replaced
  replaced_in: Size? = none,             // the season
}

pub fn Roster.new(take committee: Committee, liar_seat: ValidatorId?) -> Roster {
  Roster { committee, liar_seat }
}

// The seat that lies now.
pub fn Roster.liar(self) -> ValidatorId? {
  if @replaced_in is none { @liar_seat } else { none }
}

// The seats that are honest now.
pub fn Roster.honest_members(self) -> List<ValidatorId> {
  claim every member: ValidatorId {
    result.has(member) == (member < @committee.members.size and member != @liar())
  }

  @committee.members.filter(member => member != @liar())
}

// True if the seat was honest as the season ended, or is now if that's still open.
pub fn Roster.is_honest_in(self, season: Size, member: ValidatorId) -> Bool {
  member != @liar_seat or (@replaced_in is some(since) and since <= season)
}

pub fn Roster.replace_liar(edit self, season: Size) {
  require @liar() is not none

  @replaced_in = season
}
