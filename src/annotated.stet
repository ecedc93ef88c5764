// Annotated assignments in a module or a class. A function's compile as plain assignments.
//
// Each compiles as two statements would, and this joins them again:
// - `a: T = x` compiles as `a = x` and then `__annotations__['a'] = T`.
// - `a.b: T = x` and `a[b]: T = x` compile as the assignment and then `T`, whose value is dropped.
//   The decoder makes that drop a step of its own.
import ./code { Code, Instruction, Position }
import ./steps { Offset, Step }
import ./syntax { Expr, Statement }

// A body that has any sets up a place for their annotations.
pub fn has_any(code: Code) -> Bool {
  code.instructions.any(each => each.name == "SETUP_ANNOTATIONS")
}

// Under `from __future__ import annotations`, any annotation that's kept is kept as text.
pub fn as_written(code: Code, value: Expr) -> Expr {
  if code.has(:future_annotations)
      and value is :constant(constant)
      and constant.text() is some(text) {
    return :postponed(text)
  }

  value
}

// If a statement annotates a name, returns the whole of it. Any assignment that's part of it is
// taken off the end of `earlier`.
pub fn joined_name(code: Code, edit earlier: List<Statement>, statement: Statement) -> Statement? {
  :assign([:subscript(:name("__annotations__"), :constant(key))], written) =
    statement else return none
  name = try key.text()
  var value: Expr? = none
  if earlier.last() is some(:assign([:name(target)], assigned)) and target == name {
    value = assigned
    _ = earlier.pop()
  }

  :annotate(:name(name), as_written(code, written), value)
}

// An annotation that's postponed isn't worked out, so there's nothing to drop.
pub fn may_drop(code: Code) -> Bool { has_any(code) and not code.has(:future_annotations) }

// Says whether an assignment to this target would drop its annotation.
pub fn is_dropped_for(target: Expr) -> Bool { target is :attribute(_, _) | :subscript(_, _) }

// Guesses whether a POP_TOP drops an annotation, in a body that may. It then has the position of
// the whole assignment, and not just that of the expression before it.
pub fn is_drop(code: Code, earlier: [Step<Offset>], pop: Instruction) -> Bool {
  at = earlier.find_last_where(step => step.op is not :compute(_) | :branch(_, _, _) | :jump(_, _))
    else return false
  (store, annotation) = (earlier[at], earlier[at + 1..])
  if store.op is not :store(:attribute(_) | :subscript) { return false }
  if annotation.first()?.op is not some(:compute(_)) { return false }

  is_left_early = annotation.any(step => step.op.target() is some(to) and to > Offset(pop.offset))
  if is_left_early { return false }
  if store.position is some(target) {
    whole = pop.position else return false
    if whole.line != target.line { return whole.line < target.line }
    if whole.column is some(start) and target.column is some(column) { return start <= column }
  }

  // Positions don't tell. A call is likelier to be a statement, so long as an annotated name
  // explains why the body has annotations.
  annotation.last()?.op is not some(:compute(:call(_, _) | :call_unpacked(_)))
    or not code.names.has("__annotations__")
}

// Says whether the next instruction got its position from a drop just before it. Otherwise the two
// would look like a `break` or a `return` that begins by popping an iterator.
pub fn lends_position(earlier: [Step<Offset>], position: Position) -> Bool {
  earlier.last() is some(last) and last.op is :drop_annotation and last.position == position
}
