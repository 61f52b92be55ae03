// How dishonest each committee is, and has been. Only the simulator can know this.
import ./circle { Period, ServerId }

pub data Share { dishonest: Size, members: Size } where dishonest <= members

// The colluders are the servers numbered below `colluders`.
pub fn Share.among(members: [ServerId], colluders: Size) -> Share {
  Share { dishonest: members.count(member => member < colluders), members: members.size }
}

pub fn Share.is_compromised(self) -> Bool {
  // A committee is safe if it has no colluder, or more than two honest members for each.
  claim result == not (@dishonest == 0 or @members - @dishonest > 2 * @dishonest)

  @members > 0 and 3 * @dishonest >= @members
}

// Compares the fractions exactly. An empty committee's share is zero.
pub fn Share.exceeds(self, other: Share) -> Bool {
  i128(@dishonest) * max(other.members, 1) > i128(other.dishonest) * max(@members, 1)
}

// What one committee's shares have come to. A compromise counts in any period, but the worst share
// is the worst from `counted_from` on. Until then it's just the latest.
pub type Watch {
  pub readonly counted_from: Period,
  pub readonly period: Period,
  pub readonly worst: Share,
  pub readonly worst_in: Period,
  pub readonly compromised_in: Period?,
  pub readonly history: ProofOnly<List<Share>>,  // by period
}
  claim @history.size == @period + 1
  claim min(@counted_from, @period) <= @worst_in <= @period and @history[@worst_in] == @worst
  claim every period, share in @history {
    if period >= @counted_from {
      share.dishonest * max(@worst.members, 1) <= @worst.dishonest * share.members
    }
  }
  claim @compromised_in == @history.find_where(share => share.is_compromised())

pub fn Watch.new(founders: Share, counted_from: Period) -> Watch {
  claim result.history == [founders] and result.counted_from == counted_from

  Watch {
    counted_from,
    period: 0,
    worst: founders,
    worst_in: 0,
    compromised_in: if founders.is_compromised() { 0 } else { none },
    history: proof_only([founders]),
  }
}

// Takes the share of the next period.
pub fn Watch.observe(edit self, share: Share) {
  claim @history == old @history + [share]

  @period += 1
  @history = proof_only(@history + [share])
  if @period <= @counted_from or share.exceeds(@worst) {
    @worst = share
    @worst_in = @period
  }

  if @compromised_in is none and share.is_compromised() { @compromised_in = @period }
}

// Gives each committee's watch its share of the next period.
pub fn observe_all(edit watches: [Watch], shares: [Share]) {
  require shares.size == watches.size
  claim every committee, watch in watches {
    watch.history == (old watches)[committee].history + [shares[committee]]
      and watch.counted_from == (old watches)[committee].counted_from
  }

  for committee, edit watch in watches { watch.observe(shares[committee]) }
}
