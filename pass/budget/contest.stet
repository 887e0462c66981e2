// Keeps the best of the results that are tried for a budget, among those within its limits.

must not panic

import ../limits { PassBug }
import ./fitted { Fitted }
import ./result_limits { Limits }

pub type Contest { pub readonly limits: Limits, pub readonly best: Fitted? }
  claim if @best is some(best) { @limits.allow(best) }

pub fn Contest.new(limits: Limits, take best: Fitted? = none) -> Contest {
  proved require if best is some(fitted) { limits.allow(fitted) }

  Contest { limits, best }
}

pub fn Contest.into_best(take self) -> Fitted? { @best }

// Of two that score the same, the earlier is kept.
pub fn Contest.enter(edit self, take entry: Fitted?) {
  claim @limits == old @limits
  claim if old @best is some(earlier) { @best is some(best) and takes_no_more(best, earlier) }
  claim if old entry is some(fitted) and @limits.allow(fitted) {
    @best is some(best) and takes_no_more(best, fitted)
  }

  fitted = entry else return
  if @best is some(best) and best.score() <= fitted.score() { return }
  if @limits.allow(fitted) { @best = fitted }
}

// No other result for the same order can beat one that displaces nothing.
pub fn Contest.is_settled(self) -> Bool { @best is some(best) and best.displaced.is_empty() }

pub fn Contest.winner(take self) -> Fitted fails PassBug {
  @best else fail PassBug { what: "no result keeps within the budget's limits" }
}

// Whether it takes no more private registers than another result, if there is one.
pub spec fn takes_no_more(fitted: Fitted, rival: Fitted?) -> Bool {
  other = rival else return true
  fitted.shader.registers().private <= other.shader.registers().private
}

// The same, and it's that result if that displaces nothing.
pub spec fn is_no_worse(fitted: Fitted, rival: Fitted?) -> Bool {
  takes_no_more(fitted, rival)
    and if rival is some(other) and other.displaced.is_empty() {
      fitted.shader == other.shader and fitted.displaced.is_empty()
    }
}
