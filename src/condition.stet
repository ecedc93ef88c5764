// When a run of branches jumps, and the plainest way to write that.
//
// In a test, the compiler turns `not` into the opposite branch, so `not (a or b)` and
// `not a and not b` give the same code, and either will do.
import ./syntax { Expr, Link, Logic }

pub type Condition =
  | holds(Expr)
  | opposite(Frozen<Condition>)
  | joined(Logic, Frozen<Condition>, Frozen<Condition>)
  | chosen(test: Frozen<Condition>, then: Frozen<Condition>, otherwise: Frozen<Condition>)

pub fn Condition.negated(take self) -> Condition { :opposite(Frozen.of(self)) }

pub fn join(logic: Logic, take first: Condition, take second: Condition) -> Condition {
  :joined(logic, Frozen.of(first), Frozen.of(second))
}

pub fn choose(take test: Condition, take then: Condition, take otherwise: Condition) -> Condition {
  :chosen(Frozen.of(test), Frozen.of(then), Frozen.of(otherwise))
}

// Returns an expression that's true when the condition is `wanted`.
pub fn Condition.written(self, wanted: Bool) -> Expr {
  match self {
    :holds(value) => if wanted { value } else { negation(value) }
    :opposite(inner) => inner.written(not wanted)
    :chosen(test, then, otherwise) =>
      :conditional(test.written(true), then.written(wanted), otherwise.written(wanted))
    :joined(logic, first, second) => {
      costs = first.costs().plus(second.costs())
      is_direct = costs.of(wanted) <= costs.of(not wanted) + group_cost
      inner = wanted == is_direct
      group =
        chain(if inner { logic } else { dual(logic) }, first.written(inner), second.written(inner))
      if is_direct { group } else { :unary(:negate, group) }
    }
  }
}

// Says whether `written(wanted)` compiles to the branches that the condition was read from.
pub fn Condition.can_be_written(self, wanted: Bool) -> Bool {
  @costs().of(wanted) < changed_code_cost
}

// Joins two operands, and leaves out parentheses that would change nothing.
pub fn chain(logic: Logic, take first: Expr, take second: Expr) -> Expr {
  :logic(logic, operands(logic, first) + operands(logic, second))
}

fn operands(logic: Logic, take value: Expr) -> List<Expr> {
  if value is :logic(inner, items) and inner == logic { items } else { [value] }
}

table dual(logic: Logic) -> Logic {
  :both   => :either
  :either => :both
}

fn negation(value: Expr) -> Expr {
  if value is :on_new_line(inner) { return :on_new_line(negation(inner)) }
  if value is :compare(left, [Link { comparison: :same, operand }]) and is_none(operand) {
    return :compare(left, [Link { comparison: :not_same, operand }])
  }

  :unary(:negate, value)
}

fn is_none(value: Expr) -> Bool {
  value is :constant(:nothing) | :on_new_line(:constant(:nothing))
}

// How awkward it is to write that a condition is true, and that it's false.
data Costs { if_true: Int, if_false: Int }

const group_cost = 2

// The compiler rewrites `not a in b` as `a not in b`, which is another instruction.
const changed_code_cost = 1_000_000

fn Costs.of(self, wanted: Bool) -> Int {
  if wanted { @if_true } else { @if_false }
}

fn Costs.plus(self, other: Costs) -> Costs {
  Costs { if_true: @if_true + other.if_true, if_false: @if_false + other.if_false }
}

fn Condition.costs(self) -> Costs {
  match self {
    :holds(value) => Costs { if_true: 0, if_false: negation_cost(value) }
    :opposite(inner) => {
      costs = inner.costs()
      Costs { if_true: costs.if_false, if_false: costs.if_true }
    }
    :chosen(_, then, otherwise) => then.costs().plus(otherwise.costs())
    :joined(_, first, second) => {
      sum = first.costs().plus(second.costs())
      Costs {
        if_true: min(sum.if_true, sum.if_false + group_cost),
        if_false: min(sum.if_false, sum.if_true + group_cost),
      }
    }
  }
}

fn negation_cost(value: Expr) -> Int {
  if value is :on_new_line(inner) { return negation_cost(inner) }
  :compare(_, [link]) = value else return 1
  match link.comparison {
    :same if is_none(link.operand) => 0
    :same | :not_same | :inside | :not_inside => changed_code_cost
    else => 2
  }
}
