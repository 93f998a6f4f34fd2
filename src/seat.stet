// A validator in a script, which may lie and may be cut off. All that it hears or says passes
// through here.
import ./actions { Action }
import ./liar { ScriptedLiar }
import ./messages { Envelope, Message, Outbox, Tick }
import ./signatures { Node }
import ./validator { Validator, is_on_record }

// A script has no clock. A validator only uses a message's time to set the timer that `tick` reads,
// and a script never ticks, so any time will do.
const no_time: Tick = 0

pub type Seat {
  pub readonly validator: Validator,
  pub readonly liar: ScriptedLiar?,
  // The signatures that a replaced liar left behind, so that the seat still answers for all that
  // was signed in its name. To learn who was honest, ask the roster, and for whom an endorsement
  // binds, ask `Sighting.binds`.
  pub readonly liars_legacy: Set<Action> = Set(),
  cut_after: Size? = none,  // while it's cut, how many of the announcements it has heard
}
  claim @liar is none or @liars_legacy.is_empty()
  claim every method { @continues(old self) }

// True if it's the same validator, no more or less honest, and it has forgotten nothing.
pub spec fn Seat.continues(self, earlier: Seat) -> Bool {
  (@liar is none) == (earlier.liar is none)
    and identical(@liars_legacy, earlier.liars_legacy)
    and @validator.pledges.continues(earlier.validator.pledges)
}

// True if a seat that was cut hasn't changed at all or sent anything, and an honest one has sent
// only what its pledges recorded.
spec fn Seat.may_have_sent(self, before: Seat, sent: [Envelope]) -> Bool {
  (if before.is_cut() { identical(self, before) and sent.size == 0 } else { not @is_cut() })
    and (@liar is not none
      or every envelope in sent { is_on_record(@validator.pledges, envelope.message) })
}

pub fn Seat.new(take validator: Validator, take liar: ScriptedLiar?) -> Seat {
  Seat { validator, liar }
}

// Seats a fresh install in place of the liar. It's cut, and has heard nothing, until it joins.
pub fn Seat.after_liar(take validator: Validator, liar: ScriptedLiar) -> Seat {
  Seat { validator, liar: none, liars_legacy: liar.endorsed, cut_after: 0 }
}

pub fn Seat.is_cut(self) -> Bool { @cut_after is not none }

// `announcements` has every certificate and checkpoint that's been sent so far.
pub fn Seat.cut(edit self, announcements: [Message]) {
  claim @is_cut() and identical(@validator, old @validator) and identical(@liar, old @liar)

  if not @is_cut() { @cut_after = announcements.size }
}

pub fn Seat.join(edit self, announcements: [Message]) {
  claim not @is_cut()

  heard_count = @cut_after.take() else return

  // Its answers would only repeat what the others already know.
  for missed in announcements[heard_count..] { _ = @hear(@validator.pledges.signer(), missed) }
}

// This and the next two return what it sends.
pub fn Seat.hear(edit self, from: Node, message: Message) -> List<Envelope> {
  claim @may_have_sent(old self, result)
  claim if message is :request(_) | :final(_) {
    @validator.pledges.season == old @validator.pledges.season
  }

  if @is_cut() { return [] }

  var outbox = Outbox.new(@validator.pledges.signer())
  @validator.receive(from, message, no_time, edit outbox)
  if edit @liar is some(liar) { liar.overhear(from, message, edit outbox) }
  @send(outbox)
}

pub fn Seat.report(edit self, round: Size) -> List<Envelope> {
  claim @may_have_sent(old self, result)

  if @is_cut() { return [] }

  var outbox = Outbox.new(@validator.pledges.signer())
  @validator.enter_round(round, edit outbox)
  @send(outbox)
}

pub fn Seat.propose(edit self) -> List<Envelope> {
  claim @may_have_sent(old self, result)

  if @is_cut() { return [] }

  var outbox = Outbox.new(@validator.pledges.signer())
  @validator.propose_if_leader(edit outbox)
  @send(outbox)
}

fn Seat.send(self, take outbox: Outbox) -> List<Envelope> {
  liar = @liar else return outbox.envelopes
  outbox.envelopes.map(envelope => Envelope { ..envelope, message: liar.tamper(envelope.message) })
}

// True if it, or a liar that it replaced, has ever signed an endorsement of the action.
pub spec fn Seat.has_signed(self, action: Action) -> Bool {
  @liars_legacy.has(action)
    or if @liar is some(liar) {
      liar.endorsed.has(action)
    } else {
      @validator.pledges.endorsements.has(action)
    }
}

// Asks the seat's own records about an action of the current season.
pub fn Seat.has_endorsed(self, action: Action) -> Bool {
  claim if action.season >= @validator.pledges.season { result == @has_signed(action) }

  @liars_legacy.has(action)
    or if @liar is some(liar) {
      liar.endorsed.has(action)
    } else {
      @validator.pledges.endorsed.has(action)
    }
}
