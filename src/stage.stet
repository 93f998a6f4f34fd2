// Plays a script's steps through real validators. Nothing is lost or late, and there's no clock.
import ./actions { Action, Version, conflict }
import ./checkpoints { Checkpoint, Report, Vote, leader }
import ./client { signed_request }
import ./committee { Committee, ValidatorId, quorums_overlap }
import ./freezes { Contenders }
import ./ledger { Refusal }
import ./liar { ScriptedLiar }
import ./messages { Envelope, Message }
import ./record { Record }
import ./replica { Replica }
import ./roster { Roster }
import ./script { Cast, Request }
import ./seat { Seat }
import ./signatures { Certificate, Node, Roll, issue_key }
import ./validator { Validator }
import ./wiretap { Wiretap }

// Why a validator didn't endorse a request.
pub type Reason = cut_off | refused(Refusal) | rival(line: Size)

// How a request stands after one line.
pub data Outcome {
  action: Action,
  is_final: Bool,
  endorsers: List<ValidatorId>,
  reasons: List<(ValidatorId, Reason)>,
  frozen: List<Version>,
}

// What a checkpoint did with the request that was first made on this line.
pub data Verdict { line: Size, is_kept: Bool, left_out_by: List<ValidatorId> }

pub data Closing { season: Size, verdicts: List<Verdict> }

// A request's first line, and the signatures that its player has collected.
type Attempt { line: Size, endorsements: Roll<Action> = Roll.new() }

pub type Stage {
  pub readonly player_count: Size,
  pub readonly committee: Committee,
  pub readonly seats: List<Seat>,
  pub readonly wiretap: Wiretap,           // It gets line numbers for ticks.
  announcements: List<Message> = [],       // the certificates and checkpoints that have been sent
  attempts: Map<Action, Attempt> = Map(),  // this season's, in order
  contenders: Contenders = Contenders.new(season: 1),
}
  // The safety proofs need one validator in each seat with the same committee, and few enough
  // liars.
  claim @seats.size == @committee.members.size and @committee.max_liars() >= 1
  claim every member, seat in @seats {
    seat.validator.pledges.signer() == :validator(member)
      and identical(seat.validator.pledges.committee, @committee)
  }
  // The wiretap is set up for this script.
  claim identical(@roster().committee, @committee) and @wiretap.player_count == @player_count
  // The roster and the seats stay in step: just the seat that it calls the liar lies, and only the
  // seat where the liar began can have a liar's endorsements left in it.
  claim every member, seat in @seats {
    (seat.liar is not none) == (member == @roster().liar())
      and (member == @roster().liar_seat or seat.liars_legacy.is_empty())
  }
  // The proofs also need each honest validator's record to last. Only the liar's is ever given up.
  claim every method {
    @seats.size == (old @seats).size and every member, seat in old @seats {
      @seats[member].continues(seat) or (seat.liar is not none and @seats[member].liar is none)
    }
  }

spec fn continues_all(before: [Seat], after: [Seat]) -> Bool {
  after.size == before.size and every member, seat in before { after[member].continues(seat) }
}

spec fn keeps_seasons(before: [Seat], after: [Seat]) -> Bool {
  after.size == before.size and every member, seat in before {
    after[member].validator.pledges.season == seat.validator.pledges.season
  }
}

// True if every validator that was cut is just as it was, so it has signed and learned nothing.
spec fn leaves_cut_alone(before: [Seat], after: [Seat]) -> Bool {
  after.size == before.size and every member, seat in before {
    if seat.is_cut() { identical(after[member], seat) }
  }
}

spec fn Stage.has_signed(self, member: ValidatorId, action: Action) -> Bool {
  member < @seats.size and @seats[member].has_signed(action)
}

spec fn Stage.is_final(self, action: Action) -> Bool {
  @committee.members.count(member => @has_signed(member, action)) >= @committee.quorum()
}

// Whoever has been replaced, and however often, two rivals are never both final.
pub proof fn rivals_are_never_both_final(stage: Stage, a: Action, b: Action) {
  require stage.is_final(a), stage.is_final(b), a.season == b.season

  claim not conflict(a, b)

  quorums_overlap(
    stage.committee,
    member => stage.has_signed(member, a),
    member => stage.has_signed(member, b),
    member => member == stage.roster().liar_seat,
  )
}

pub fn Stage.new(cast: Cast) -> Stage {
  committee = Committee.new(cast.validators)
  seats = committee.members.map(member => {
    key = issue_key(:validator(member))
    liar: ScriptedLiar? = if member == cast.liar { ScriptedLiar.new(key) } else { none }
    Seat.new(Validator.new(key, committee, cast.players), liar)
  })

  wiretap = Wiretap.new(Roster.new(committee, cast.liar), cast.players)
  Stage { player_count: cast.players, committee, seats, wiretap }
}

// Only a cut validator can be in an earlier season.
pub fn Stage.season(self) -> Size {
  @seats.map(seat => seat.validator.pledges.season).max() else panic("a committee has members")
}

fn Stage.roster(self) -> read Roster { @wiretap.roster }

pub fn Stage.cut(edit self, member: ValidatorId) {
  claim @seats[member].is_cut() and leaves_cut_alone(old @seats, @seats)

  @seats[member].cut(@announcements)
}

pub fn Stage.join(edit self, member: ValidatorId) {
  claim every other, seat in @seats { other == member or identical(seat, (old @seats)[other]) }

  @seats[member].join(@announcements)
}

// Puts a new, honest validator in the seat, and gives it all of the announcements.
//
// It has to take over an honest one's pledges, or it could endorse a rival of a final action, or
// leave that action out of its report. Those and the announcements are all that an honest validator
// holds between steps, so the old one's state is used, and only what it missed is added.
pub fn Stage.replace(edit self, member: ValidatorId) {
  claim @seats[member].liar is none and not @seats[member].is_cut()
  claim every other, seat in @seats { other == member or identical(seat, (old @seats)[other]) }

  // The old one's endorsements still count.
  claim every action: Action {
    if (old @seats)[member].has_signed(action) { @seats[member].has_signed(action) }
  }

  // This is the only place where the liar is replaced, in its seat and on the roster together.
  if @seats[member].liar is some(liar) {
    fresh = Validator.new(issue_key(:validator(member)), @committee, @player_count)
    @seats[member] = Seat.after_liar(fresh, liar)
    @wiretap.replace_liar()
  }

  @seats[member].join(@announcements)
}

pub fn Stage.request(edit self, line: Size, request: Request) -> Outcome {
  claim result.action == request.action((old self).season())
  claim leaves_cut_alone(old @seats, @seats)

  // It lists just the validators that really endorsed, and is final just if they're a quorum.
  claim every member: ValidatorId {
    result.endorsers.has(member)
      == (member < @seats.size and @seats[member].has_signed(result.action))
  }

  claim result.is_final
    == (@committee.members.count(member => @seats[member].has_signed(result.action))
      >= @committee.quorum())

  action = request.action(@season())
  shown_to = @committee.members.filter(member => request.is_shown_to(member))
  @collect_endorsements(line, action, shown_to)

  // The certificate would change the ledgers, so the reasons come first.
  reasons = shown_to
    .filter(member => not @seats[member].has_endorsed(action))
    .map(member => (member, @reason(@seats[member], action)))
  if not request.is_hidden { @publish_if_final(line, action) }

  frozen = @frozen_inputs(action)
  endorsers = @committee.members.filter(member => @seats[member].has_endorsed(action))
  prove every seat in @seats { seat.has_endorsed(action) == seat.has_signed(action) }
  prove endorsers.size == @committee.members.count(member => @seats[member].has_signed(action))
  Outcome { action, is_final: endorsers.size >= @committee.quorum(), endorsers, reasons, frozen }
}

fn Stage.collect_endorsements(edit self, line: Size, action: Action, shown_to: [ValidatorId]) {
  claim leaves_cut_alone(old @seats, @seats) and keeps_seasons(old @seats, @seats)
  claim continues_all(old @seats, @seats)

  player: Node = :player(action.player)
  message = signed_request(issue_key(player), action)
  @wiretap.observe(message, line)
  edit attempt = @attempts.get_or_insert(action, Attempt { line })
  for member in shown_to {
    invariant continues_all(old @seats, @seats)

    // A validator may also ask for a certificate, but only a hidden one can be missing.
    for reply in @seats[member].hear(player, message) {
      @wiretap.observe(reply.message, line)
      if reply.message is :endorsement(endorsement) { attempt.endorsements.put(endorsement) }
    }
  }
}

fn Stage.reason(self, seat: Seat, action: Action) -> Reason {
  if seat.is_cut() { return :cut_off }
  if seat.validator.replica.ledger.refusal(action) is some(refusal) { return :refused(refusal) }
  for input in action.inputs {
    if seat.validator.pledges.endorsed.holder(input) is some(rival) {
      return :rival(@attempts[rival].line)
    }
  }

  panic("a fair request is endorsed unless a rival came first")
}

fn Stage.publish_if_final(edit self, line: Size, action: Action) {
  claim leaves_cut_alone(old @seats, @seats) and keeps_seasons(old @seats, @seats)
  claim continues_all(old @seats, @seats)

  certificate = @attempts[action].endorsements.certify(@committee, action) else return
  message: Message = :final(certificate)
  @wiretap.observe(message, line)
  for member in @committee.members { _ = @seats[member].hear(:player(action.player), message) }
  @announcements.push(message)
}

fn Stage.frozen_inputs(edit self, action: Action) -> List<Version> {
  id = @wiretap.id_of(action) else panic("the wiretap saw the request")
  @contenders.enter(id, @wiretap)
  @contenders.sift_for_frozen(Set.of(action.inputs).keys(), @wiretap)
}

// Ends the season with every connected validator's report, or returns none if there are too few.
pub fn Stage.close(edit self) -> Closing? {
  claim leaves_cut_alone(old @seats, @seats)
  claim (result is none) == ((old @seats).count(seat => not seat.is_cut()) < @committee.quorum())
  claim if result is none { identical(self, old self) }

  if @seats.count(seat => not seat.is_cut()) < @committee.quorum() { return none }

  season = @season()
  round = @first_connected_round(season)
  sent = @gather_reports(round)
  reports = roll_of_reports(sent)
  decision = @agree(season, round, sent)
  verdicts = @verdicts(reports, decision.statement.checkpoint)
  @open_next_season(decision)
  Closing { season, verdicts }
}

// A round whose leader is cut could only time out, so they all skip it.
fn Stage.first_connected_round(self, season: Size) -> Size {
  var round = 1
  while @seats[leader(@committee, season, round)].is_cut() { round += 1 }
  round
}

// Has every connected validator enter the round, and returns the reports that they send.
fn Stage.gather_reports(edit self, round: Size) -> List<Envelope> {
  claim leaves_cut_alone(old @seats, @seats) and continues_all(old @seats, @seats)

  var sent = List<Envelope>()
  for member in @committee.members { sent.append(@seats[member].report(round)) }

  sent
}

fn roll_of_reports(sent: [Envelope]) -> Roll<Report> {
  var reports = Roll.new<Report>()
  for envelope in sent {
    if envelope.message is :report(report) { reports.put(report) }
  }

  reports
}

// Delivers the reports, and then the leader's proposal and the votes on it.
fn Stage.agree(
  edit self,
  season: Size,
  round: Size,
  take reports: List<Envelope>,
) -> Certificate<Vote> {
  claim leaves_cut_alone(old @seats, @seats) and continues_all(old @seats, @seats)

  proposer = leader(@committee, season, round)
  @deliver(reports)
  @deliver(@seats[proposer].propose())
  @seats[proposer].validator.replica.decisions.get(season - 1)
    else panic("a connected quorum decides in one round")
}

fn Stage.verdicts(self, reports: Roll<Report>, checkpoint: Checkpoint) -> List<Verdict> {
  kept = Set.of(checkpoint.kept)
  @attempts.map((action, attempt) => Verdict {
    line: attempt.line,
    is_kept: kept.has(action),
    left_out_by: @committee.members.filter(member => {
      reports.get(member) is some(report) and not report.endorsed.has(action)
    }),
  })
}

// The connected validators have opened it already. This announces the decision for the others, and
// forgets the last season's requests.
fn Stage.open_next_season(edit self, decision: Certificate<Vote>) {
  @wiretap.observe(:decision(decision), 0)  // It only keeps the times of endorsements.
  @announcements.push(:decision(decision))
  @attempts.clear()
  @contenders = Contenders.new(decision.statement.season + 1)
}

// Delivers messages between validators, and all that they lead to.
fn Stage.deliver(edit self, take in_flight: List<Envelope>) {
  claim leaves_cut_alone(old @seats, @seats) and continues_all(old @seats, @seats)

  while not in_flight.is_empty() {
    invariant leaves_cut_alone(old @seats, @seats) and continues_all(old @seats, @seats)

    for envelope in replace(edit in_flight, []) {
      :validator(member) = envelope.to else panic("only validators take part in a close")
      in_flight.append(@seats[member].hear(envelope.from, envelope.message))
    }
  }
}

// Call this when the script has ended, and everyone has joined.
pub fn Stage.record(self) -> Record {
  // It has every endorsement that was sent, and each honest validator's own replica.
  claim identical(result.wiretap, @wiretap) and result.seasons == @season() - 1
  claim result.replicas.size == @roster().honest_members().size
  claim every at, member in @roster().honest_members() {
    identical(result.replicas[at], @seats[member].validator.replica)
  }

  var replicas = List<read Replica>()
  for member in @roster().honest_members() { replicas.push(@seats[member].validator.replica) }
  Record { wiretap: @wiretap, replicas, seasons: @season() - 1, time_unit: "line" }
}
