// Proposes source for each of a file's code objects, and keeps what compiles to the same code.
import tasks
import ./accept { Accepted, Overstated, Status }
import ./code { Code, children, defined_children, family }
import ./compare { Difference }
import ./decoder
import ./endings
import ./limited
import ./listing { Reason }
import ./printer
import ./python { Rejected }
import ./reader { Stuck }
import ./report { Outcome }
import ./stubs
import ./surroundings { Surroundings }
import ./syntax { Body, Expr, Statement }

pub fn rebuild(codes: [Code]) -> Accepted {
  claim result.is_true_of(codes)

  // Each function is tried by itself, in its surroundings. It's rare for one to compile differently
  // in the finished text, and then it's listed in the next round.
  var rejected = Set<Size>()
  loop {
    var draft = Draft.new(codes, rejected), ancestors = List<Surroundings>()
    draft.visit(0, edit ancestors)
    source = report.print(codes, draft.bodies, draft.outcomes)
    return accept.accept(codes, source, draft.outcomes.map(outcome => outcome.status())) catch e {
      match e {
        Overstated(overstated) => reject(edit rejected, codes, overstated.ids)
        Rejected(error) => panic("the module compiled in its trial, but not now: {error.reason}")
      }

      continue
    }
  }
}

fn reject(edit rejected: Set<Size>, codes: [Code], ids: [Size]) {
  count = rejected.size
  for id in ids { rejected.add(code.enclosing_definition(codes, id)) }
  if rejected.size == count {
    panic("a status was overstated again, after it had been rejected")
  }
}

type Draft {
  codes: [Code],
  rejected: Set<Size>,
  stub_error: Expr,
  bodies: List<Body>,
  outcomes: List<Outcome>,
}

fn Draft.new(codes: [Code], take rejected: Set<Size>) -> Draft {
  Draft {
    codes,
    rejected,
    stub_error: stubs.error_class(codes),
    bodies: List.filled(codes.size, Body {}),
    outcomes: List.filled(codes.size, Outcome.only_listed),
  }
}

// Settles a body, after the definitions inside it. For its trial, each of its ancestors defines
// only the next, so its id in the recompiled code is the number of those.
fn Draft.visit(edit self, id: Size, edit ancestors: List<Surroundings>) {
  codes = @codes
  defined = defined_children(codes, id)
  if not defined.is_empty() {
    ancestors.push(surroundings.of(codes, id))
    for child in defined { @visit(child, edit ancestors) }
    _ = ancestors.pop()
  }

  used = surroundings.used_names(codes, id)
  for nth, ancestor in ancestors {
    next = ancestors.get(nth + 1)?.id else id
    @bodies[ancestor.id].statements = ancestor.for_trial(codes, next, used)
  }

  @try_source(id, ancestors.size) catch Reason(reason) { @use_stub(id, reason) }
}

// Reads a body's statements, and fails with the reason if they don't compile to it again.
fn Draft.try_source(edit self, id: Size, depth: Size) {
  codes = @codes
  if not decoder.unsupported_offsets(codes, id).is_empty() { fail Reason.unsupported }
  if @rejected.has(id) { fail Reason.differs_in_place }

  incomplete = defined_children(codes, id).first_where(child => @outcomes[child] is not :verified)
  if codes[id].kind() is :function and incomplete is some(child) {
    fail Reason.holds_listed(codes[child].name)
  }

  @bodies[id].statements = limited.run(() => reader.read_body(codes, id)) catch e {
    match e {
      Stuck(stuck) => fail Reason.not_understood(stuck.offset)
      tasks.StopReport(_) => fail Reason.too_involved
    }
  }

  @check(id, depth) catch Reason(reason) {
    if not @matches_with_other_ending(id, depth) { fail reason }
  }

  if incomplete is not none
      and @guarded_stub(@bodies[id].statements, is_guarded: false) is some(class) {
    fail Reason.guards_listed(codes[class].qualified_name)
  }

  @outcomes[id] = if incomplete is none { :verified } else { :own_code_matches }
  for child in children(codes, id) {
    if codes[child].is_inline() { @set_family(child, :verified) }
  }
}

// A function's first constant is its docstring, or else None. So only in one with a docstring does
// None's place depend on how the body ends, where the reader may have chosen the wrong spelling.
fn Draft.matches_with_other_ending(edit self, id: Size, depth: Size) -> Bool {
  if @codes[id].docstring() is none { return false }

  first_try = @bodies[id].statements
  second_try = limited.run(() => endings.run_off(first_try)) catch tasks.StopReport(_) {
    return false
  }

  @bodies[id].statements = second_try
  @check(id, depth) catch Reason(_) { return false }
  true
}

// Returns a listed class whose stub would raise its error inside a `try` or a `with`.
fn Draft.guarded_stub(self, statements: [Statement], is_guarded: Bool) -> Size? {
  for statement in statements {
    if is_guarded
        and statement is :define(definition)
        and @raising_class(definition.id) is some(id) {
      return id
    }

    is_guard = statement is :try_block(_, _, _, _) | :with_block(_, _, _)
    for block in statement.blocks() {
      if @guarded_stub(block, is_guarded or is_guard) is some(id) { return id }
    }
  }

  none
}

// A class's body runs as it's defined, and a function's doesn't.
fn Draft.raising_class(self, id: Size) -> Size? {
  if @codes[id].kind() is not :class { return none }
  if @outcomes[id].status() is :listed { return id }
  defined_children(@codes, id).filter_map(child => @raising_class(child)).first()
}

// Fails unless the statements that a body has now compile to its code.
fn Draft.check(self, id: Size, depth: Size) {
  codes = @codes
  recompiled = @compile() catch e { fail Reason.not_compilable(e.reason) }
  twin = recompiled.get(depth) else fail Reason.differs(:constants, none)
  if compare.difference(codes[id], twin) is some(difference) {
    fail Reason.differs(difference, first_different_offset(codes[id], twin))
  }

  twins = children(recompiled, depth)
  for nth, child in children(codes, id) {
    if not codes[child].is_inline() { continue }
    if compare.family_difference(family(codes, child), family(recompiled, twins[nth])) is not none {
      fail Reason.holds_listed(codes[child].name)
    }
  }
}

fn Draft.use_stub(edit self, id: Size, take reason: Reason) {
  codes = @codes
  @outcomes[id] = :stubbed(reason)
  for stub in take stubs.candidates(codes, id, @stub_error) {
    @bodies[id].statements = stub
    _ = @compile() catch _ { continue }
    return
  }

  // Something here has a name that source can't spell, as in an obfuscated file.
  @bodies[id].statements = stubs.plain(codes[id], @stub_error)
  for child in children(codes, id) { @set_family(child, :only_listed) }
}

fn Draft.set_family(edit self, id: Size, outcome: Outcome) {
  for member in id..=id + @codes[id].descendant_count { @outcomes[member] = outcome }
}

fn Draft.compile(self) -> List<Code> { python.compile_and_load(printer.print_module(@bodies)) }

// A jump's argument changes with whatever it jumps over, so it's no guide to where the trouble is.
fn first_different_offset(original: Code, recompiled: Code) -> Size? {
  for nth, ours in original.instructions {
    theirs = recompiled.instructions.get(nth) else return ours.offset
    if ours.name != theirs.name or (ours.target is none and ours.meaning != theirs.meaning) {
      return ours.offset
    }
  }

  none
}
