import ./samples { everyone, six }

fn Roster.honest_in(self, season: Size) -> List<ValidatorId> {
  everyone.filter(member => @is_honest_in(season, member))
}

test "the liar's seat is honest from the season in which it's replaced, and not before" {
  var roster = Roster.new(six, liar_seat: 5)
  expect roster.liar() == 5 and roster.honest_members() == everyone[..5]
  expect roster.honest_in(each(1..=3)) == everyone[..5]

  roster.replace_liar(2)
  expect roster.liar() is none and roster.honest_members() == everyone
  expect roster.honest_in(1) == everyone[..5] and roster.honest_in(each(2, 3)) == everyone
}

test "with no liar, everyone is honest" {
  roster = Roster.new(six, liar_seat: none)
  expect roster.honest_members() == everyone and roster.honest_in(1) == everyone
}
