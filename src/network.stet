// A simulated network that delays, loses, repeats and reorders messages. Senders repeat a message
// until it's acknowledged, so each one arrives in the end, but a lost acknowledgment brings a copy.
import random

// Milliseconds since the simulation began.
pub type Time = Int

pub type Delay = u32 where it >= 1

// At 100, nothing would ever be acknowledged.
pub type LossPercent = Int where 0 <= it <= 99

pub data Conditions { max_delay: Delay, loss: LossPercent }

// Acknowledgments aren't counted. `lost` and `repeated` are parts of `sent`.
pub data Traffic { sent: Int = 0, lost: Int = 0, repeated: Int = 0 }

pub type Network<T> {
  conditions: Conditions,
  rng: random.Rng,
  pub readonly now: Time = 0,
  pub readonly traffic: Traffic = Traffic {},
  arrivals: Map<Time, List<T>> = Map(),
  arrival_times: Heap<Time> = Heap(),                         // the keys of `arrivals`
  pub readonly carried: ProofOnly<List<T>> = proof_only([]),  // every message that has been sent
}
  claim every _, due in @arrivals {
    every message in due { is_among(message, @carried) }
  }

pub spec fn is_among<T: Exact>(message: T, messages: [T]) -> Bool {
  any other in messages { identical(other, message) }
}

pub fn Network.new<T>(conditions: Conditions, take rng: random.Rng) -> Network<T> {
  claim result.carried.is_empty()

  Network { conditions, rng }
}

fn is_earlier(a: Time, b: Time) -> Bool { a < b }

fn Network.loses(edit self) -> Bool { @rng.below(100) < @conditions.loss }

// Plays out all the attempts at once, since none depends on anything that happens meanwhile.
pub fn Network.send<T: Copy + Owned>(edit self, message: T) {
  from message
  claim identical(@carried, old @carried + [message])

  @carried = proof_only(@carried + [message])
  var sent_at = @now, has_arrived = false
  loop {
    @traffic.sent += 1
    if @loses() {
      @traffic.lost += 1
    } else {
      if has_arrived { @traffic.repeated += 1 }
      has_arrived = true
      @schedule(sent_at + 1 + @rng.below(@conditions.max_delay), message)
      if not @loses() { return }
    }

    // The sender waits out the longest round trip before it tries again.
    sent_at += 2 * Int(@conditions.max_delay)
  }
}

fn Network.schedule(edit self, time: Time, take message: T) {
  proved require is_among(message, @carried)

  edit due = @arrivals.get_or_insert(time, [])
  if due.is_empty() { @arrival_times.push(time, is_earlier) }
  due.push(message)
}

pub fn Network.is_idle(self) -> Bool { @arrival_times.is_empty() }

// Moves the clock on to the next arrivals, and returns them. If there are none by the deadline, it
// moves the clock on to the deadline instead.
pub fn Network.next_arrivals(edit self, deadline: Time) -> List<T>? {
  require deadline >= @now

  // Only what was sent arrives.
  claim identical(@carried, old @carried)
  claim if result is some(messages) {
    every message in messages { is_among(message, @carried) }
  }

  if @arrival_times.peek() is some(time) and time <= deadline {
    @now = time
    @arrival_times.pop(is_earlier)
    return @arrivals.swap_remove(@now)
  }

  @now = deadline
  none
}
