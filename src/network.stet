// A simulated network that delays, loses, repeats and reorders messages. Senders repeat a message
// until it's acknowledged, so each one arrives in the end, but a lost acknowledgment brings a copy.
import random

// Milliseconds since the simulation began.
pub type Time = Int

pub type Delay = u32 where it >= 1

// At 100, nothing would ever be acknowledged.
pub type LossPercent = Int where 0 <= it <= 99

pub data Conditions { max_delay: Delay, loss: LossPercent }

// Acknowledgments aren't counted. `lost` and `repeated` are parts of `sent`.
pub data Traffic { sent: Int = 0, lost: Int = 0, repeated: Int = 0 }

// The copy of a message that will arrive next.
data Transmission<T> { message: T, sent_at: Time }

pub type Network<T> {
  conditions: Conditions,
  rng: random.Rng,
  pub readonly now: Time = 0,
  pub readonly traffic: Traffic = Traffic {},
  arrivals: Map<Time, List<Transmission<T>>> = Map(),
  arrival_times: Heap<Time> = Heap(),                         // the keys of `arrivals`
  pub readonly carried: ProofOnly<List<T>> = proof_only([]),  // every message that has been sent
}
  claim every _, due in @arrivals {
    every transmission in due { is_among(transmission.message, @carried) }
  }

pub spec fn is_among<T: Exact>(message: T, messages: [T]) -> Bool {
  any other in messages { identical(other, message) }
}

pub fn Network.new<T>(conditions: Conditions, take rng: random.Rng) -> Network<T> {
  claim result.carried.is_empty()

  Network { conditions, rng }
}

fn is_earlier(a: Time, b: Time) -> Bool { a < b }

fn Network.loses(edit self) -> Bool { @rng.below(100) < @conditions.loss }

// How many attempts are lost before one gets through. It takes one draw, however many they are:
// the chance of at least n is that of a single loss, to the power of n.
fn Network.losses_in_a_row(edit self) -> Int {
  chance = F64(@conditions.loss) / 100.0
  draw = 1.0 - @rng.float()
  if draw > chance { return 0 }
  (draw.ln() / chance.ln()).to_int() else panic("the draw is above 0, and the chance is below 1")
}

// A sender waits out the longest round trip before it tries again.
fn Network.timeout(self) -> Int { 2 * Int(@conditions.max_delay) }

pub fn Network.send<T: Copy + Owned>(edit self, message: T) {
  from message
  claim identical(@carried, old @carried + [message])

  @carried = proof_only(@carried + [message])
  @transmit(message, @now)
}

// Tries from the time `start` until a copy gets through, and schedules that copy's arrival.
fn Network.transmit(edit self, take message: T, start: Time) {
  proved require is_among(message, @carried)

  lost = @losses_in_a_row()
  @traffic.lost += lost
  @traffic.sent += lost + 1
  sent_at = start + lost * @timeout()
  time = sent_at + 1 + @rng.below(@conditions.max_delay)
  edit due = @arrivals.get_or_insert(time, [])
  if due.is_empty() { @arrival_times.push(time, is_earlier) }
  due.push(Transmission { message, sent_at })
}

pub fn Network.is_idle(self) -> Bool { @arrival_times.is_empty() }

// Moves the clock on to the next arrivals, and returns them. If there are none by the deadline, it
// moves the clock on to the deadline instead.
pub fn Network.next_arrivals<T: Copy + Owned>(edit self, deadline: Time) -> List<T>? {
  require deadline >= @now

  // Only what was sent arrives.
  claim identical(@carried, old @carried)
  claim if result is some(messages) {
    every message in messages { is_among(message, @carried) }
  }

  if @arrival_times.peek() is some(time) and time <= deadline {
    @now = time
    @arrival_times.pop(is_earlier)
    due = @arrivals.swap_remove(@now) else panic("each arrival time has its arrivals")
    return @acknowledge(due)
  }

  @now = deadline
  none
}

// Returns the messages, and sends each again if its acknowledgment is lost.
fn Network.acknowledge<T: Copy + Owned>(edit self, take arrived: List<Transmission<T>>) -> List<T> {
  proved require every transmission in arrived { is_among(transmission.message, @carried) }
  claim identical(@carried, old @carried)
  claim every message in result { is_among(message, @carried) }

  var messages = List<T>()
  messages.reserve(arrived.size)
  for transmission in take arrived {
    if @loses() {
      @traffic.repeated += 1
      @transmit(transmission.message, transmission.sent_at + @timeout())
    }

    messages.push(transmission.message)
  }

  messages
}
