// The extra time that can be handed out.
//
// All the closes in progress share it. If each had its own, merging two could overspend it.
import ./member { CloseId }

pub type Allowance {
  pub readonly total: Duration,

  // The microseconds that each close has been granted, if it has asked for any.
  shares: Map<CloseId, Int> = Map(),
}
  claim every _, share in @shares { share >= 0 }
  claim @shares.values().sum() <= @total.micros()

pub fn Allowance.new(total: Duration) -> Allowance {
  require total >= 0s

  claim result.total == total and result.left() == total

  Allowance { total }
}

pub fn Allowance.left(self) -> Duration {
  claim result.micros() == @total.micros() - @shares.values().sum()
  claim 0s <= result <= @total

  var spent = 0
  for share in @shares.values() { spent += share }
  @total - spent * 1us
}

pub spec fn Allowance.share(self, close: CloseId) -> Int { @shares.get(close) else 0 }

pub spec fn Allowance.closes(self) -> [CloseId] {
  claim result.sum(close => @share(close)) == @shares.values().sum()

  @shares.keys()
}

// Grants as much of what's wanted as is left.
pub fn Allowance.grant(edit self, close: CloseId, wanted: Duration) -> Duration {
  claim result == min(max(wanted, 0s), (old self).left())
  claim @left() == (old self).left() - result and @total == old @total
  claim every each: CloseId {
    @share(each) == (old self).share(each) + if each == close { result.micros() } else { 0 }
  }

  if wanted <= 0s { return 0s }
  granted = min(wanted, @left())
  @shares.get_or_insert(close, 0) += granted.micros()
  granted
}

// Charges these closes' shares to the close that they've been merged into.
pub fn Allowance.merge(edit self, closes: Set<CloseId>, merged: CloseId) {
  proved require not closes.has(merged)

  claim @left() == (old self).left() and @total == old @total
  claim @has_merged(old self, closes.keys(), merged)

  order = closes.keys()
  for at, close in order {
    invariant @shares.values().sum() == (old @shares).values().sum() and @total == old @total
    invariant @has_merged(old self, order[..at], merged)

    share = @shares.swap_remove(close) else continue
    @shares.get_or_insert(merged, 0) += share
  }
}

pub spec fn Allowance.has_merged(
  self,
  before: Allowance,
  closes: [CloseId],
  merged: CloseId,
) -> Bool {
  @share(merged) == before.share(merged) + closes.sum(close => before.share(close))
    and every each: CloseId {
      each == merged or @share(each) == if closes.has(each) { 0 } else { before.share(each) }
    }
}

// Takes back the shares of the closes that have ended.
pub fn Allowance.keep_only(edit self, open: Set<CloseId>) {
  claim @total == old @total
  claim every each: CloseId {
    @share(each) == if open.has(each) { (old self).share(each) } else { 0 }
  }

  @shares.retain((close, _) => open.has(close))
}
