// The integrals that the search is in the middle of, and the dead ends that it has met under them.

import ./expression { Expression }

// Rules call each other by recursion, so the stack limits how deeply they nest.
const max_pending = 500

pub type Pending {
  // Each integral is kept as its mark, with the outermost first.
  marks: List<Expression> = [],
  // The integrals that no rule finished, by whether quotients were being split. Whether one does
  // can depend on what's pending, so these are forgotten when nothing is.
  dead_ends: Map<Bool, Set<Expression>> = Map(),
  input_names: Set<Text>,
}

pub fn Pending.new(input: Expression, variable: Str) -> Pending {
  Pending { input_names: Set.of(input.names() + [variable]) }
}

pub fn Pending.depth(self) -> Size { @marks.size }
pub fn Pending.is_empty(self) -> Bool { @marks.is_empty() }
pub fn Pending.is_full(self) -> Bool { @marks.size == max_pending }
pub fn Pending.has(self, mark: Expression) -> Bool { @marks.has(mark) }

// Returns the integrand and the variable at that depth. The outermost is at 0.
pub fn Pending.integral(self, depth: Int) -> (read Expression, Str)? {
  :integral(integrand, variable) = try @marks.get(depth) else panic("what's pending is a mark")
  (integrand, variable)
}

pub fn Pending.push(edit self, take mark: Expression) { @marks.push(mark) }

pub fn Pending.pop(edit self) {
  _ = @marks.pop()
  if @is_empty() { @dead_ends.clear() }
}

pub fn Pending.is_dead_end(self, mark: Expression, splits_quotients: Bool) -> Bool {
  @dead_ends.get(splits_quotients) is some(marks) and marks.has(mark)
}

pub fn Pending.add_dead_end(edit self, take mark: Expression, splits_quotients: Bool) {
  if not @is_empty() { @dead_ends.get_or_insert(splits_quotients, Set()).add(mark) }
}

// Returns a name that neither the input nor a pending integral uses.
pub fn Pending.new_variable(self) -> Text {
  var number = 0
  loop {
    name = match number {
      0 => "u"
      1 => "w"
      else => "u{number}"
    }

    is_taken =
      @input_names.has(name) or @marks.any(mark => mark is :integral(_, used) and used == name)
    if not is_taken { return name }
    number += 1
  }
}
