// A simulated network that loses, delays, reorders and repeats messages.
import random
import ./messages { Envelope, Tick }

// A network that lost everything would never let a season end.
pub type LossPercent = Int where 0 <= it <= 99

const usual_delay = 4
const straggler_delay = 80
const straggler_percent = 3
const repeat_percent = 2

pub type Network {
  rng: random.Rng,
  loss: LossPercent,
  in_flight: Map<Tick, List<Envelope>> = Map(),  // by when they arrive
  pub readonly sent_count: Size = 0,
  pub readonly lost_count: Size = 0,
}

pub fn Network.new(take rng: random.Rng, loss: LossPercent) -> Network { Network { rng, loss } }

pub fn Network.send(edit self, envelope: Envelope, now: Tick) {
  @sent_count += 1
  if @happens(@loss) {
    @lost_count += 1
    return
  }

  @schedule(envelope, now)
  if @happens(repeat_percent) { @schedule(envelope, now) }
}

// Removes the messages that arrive at this tick. Call it for every tick.
pub fn Network.arrivals(edit self, now: Tick) -> List<Envelope> {
  @in_flight.swap_remove(now) else []
}

fn Network.schedule(edit self, take envelope: Envelope, now: Tick) {
  longest = if @happens(straggler_percent) { straggler_delay } else { usual_delay }
  @in_flight.get_or_insert(now + @rng.between(1, longest), []).push(envelope)
}

fn Network.happens(edit self, percent: Int) -> Bool { @rng.below(100) < percent }
