// Counts the steps of a search.

// It can't be copied, so no rule can spend from a copy and throw that away.
pub unique type Budget {
  pub readonly limit: Size,
  pub readonly used: Size,
  // How many times it has been asked for more than it had left.
  pub readonly refusals: Int,
}
  claim @used <= @limit

pub fn Budget.new(limit: Size) -> Budget {
  claim result.limit == limit and result.used == 0

  Budget { limit, used: 0, refusals: 0 }
}

// Takes the steps and returns true if that many are left. Otherwise it takes none.
pub fn Budget.spend(edit self, steps: Size) -> Bool {
  claim result == (old @used + steps <= old @limit)
  claim @used == old @used + if result { steps } else { 0 }
  claim @limit == old @limit

  if steps > @limit - @used {
    @refusals += 1
    return false
  }

  @used += steps
  true
}
