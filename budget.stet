// Counts the steps of a search.

// It can't be copied, so no rule can spend from a copy and throw that away.
pub unique type Budget {
  pub readonly limit: Size,
  pub readonly used: Size,
  // How many times it has been asked for more than it had left.
  pub readonly refusals: Int,
  // The steps that are kept back for a later rule.
  pub readonly held: Size = 0,
}
  claim @used <= @limit

pub fn Budget.new(limit: Size) -> Budget {
  claim result.limit == limit and result.used == 0

  Budget { limit, used: 0, refusals: 0 }
}

pub fn Budget.left(self) -> Int { @limit - @used - @held }

pub fn Budget.hold(edit self, steps: Size) {
  require steps <= @left()

  @held += steps
}

pub fn Budget.release(edit self, steps: Size) { @held -= steps }

// Takes the steps and returns true if that many are left. Otherwise it takes none.
pub fn Budget.spend(edit self, steps: Size) -> Bool {
  claim result == (old @used + @held + steps <= old @limit)
  claim @used == old @used + if result { steps } else { 0 }
  claim @limit == old @limit

  if steps > @left() {
    @refusals += 1
    return false
  }

  @used += steps
  true
}

// A point in the search, to ask later whether the steps have run out since.
pub type Checkpoint { refusals: Int }

pub fn Budget.checkpoint(self) -> Checkpoint { Checkpoint { refusals: @refusals } }

// Whether anything has been refused. There may still be steps left for something smaller.
pub fn Budget.ran_out_since(self, start: Checkpoint) -> Bool { @refusals > start.refusals }

// A step pays for this many sums or products of two terms, in the arithmetic of partial fractions.
const operations_per_step = 1_000

pub data OutOfSteps {}

// Counts work that's much smaller than a step. A budget lends it, and is then paid back in steps.
pub unique type Effort { limit: i128, used: i128 = 0, was_refused: Bool = false }

// No budget pays for this one, so it's only for choosing between answers.
pub fn Effort.of(operations: Size) -> Effort { Effort { limit: i128(operations) } }

pub fn Effort.spend(edit self, operations: i128) fails OutOfSteps {
  if operations > @limit - @used {
    @was_refused = true
    fail OutOfSteps {}
  }

  @used += operations
}

pub fn Effort.spend_steps(edit self, steps: Int) { @spend(i128(steps) * operations_per_step) }

// Runs the work on the steps that are left, and then pays for what it used. Returns none if it
// fails, as it does when they run out.
pub fn Budget.spend_on<T, E>(edit self, work: fn(edit Effort) -> T? fails E) -> T? {
  claim @used >= old @used and @limit == old @limit

  var effort = @lend()
  found = work(edit effort) catch _ { none }
  @settle(effort)
  found
}

pub fn Budget.lend(self) -> Effort { Effort { limit: i128(@left()) * operations_per_step } }

pub fn Budget.settle(edit self, take effort: Effort) {
  claim @used >= old @used and @limit == old @limit

  steps = Size((effort.used + operations_per_step - 1) / operations_per_step)
  if not @spend(steps) { panic("no more is used than was lent") }
  if effort.was_refused { @refusals += 1 }
}
