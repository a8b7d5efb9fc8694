// The extra time that can be handed out.
//
// All the closes in progress share it. If each had its own, merging two could overspend it.
import ./member { CloseId }

pub type Allowance {
  pub readonly total: Duration,

  // The microseconds that each close has been granted, if it has asked for any.
  shares: Map<CloseId, Int> = Map(),
}
  claim every _, share in @shares { share >= 0 }
  claim @shares.values().sum() <= @total.micros()

pub fn Allowance.new(total: Duration) -> Allowance {
  require total >= 0s

  Allowance { total }
}

pub fn Allowance.left(self) -> Duration { @total - @shares.values().sum() * 1us }

// Grants as much of what's wanted as is left.
pub fn Allowance.grant(edit self, close: CloseId, wanted: Duration) -> Duration {
  if wanted <= 0s { return 0s }
  granted = min(wanted, @left())
  @shares.get_or_insert(close, 0) += granted.micros()
  granted
}

// Charges one close's share to the close that it has been merged into.
pub fn Allowance.transfer(edit self, close: CloseId, merged: CloseId) {
  share = @shares.swap_remove(close) else return
  @shares.get_or_insert(merged, 0) += share
}

// Takes back the shares of the closes that have ended.
pub fn Allowance.keep_only(edit self, open: Set<CloseId>) {
  @shares.retain((close, _) => open.has(close))
}
