// The last word on what's verified. The rest of the program proposes a text, with a status for each
// code object, and this compiles that very text and checks every status against the original.
import ./code { Code, Instruction, children }
import ./compare { is_same_code, is_same_family }
import ./python { Python }

pub type Status =
  | verified
  | own_code_matches  // A module or a class is the same, apart from something listed inside it.
  | listed

// A status that the recompiled text doesn't bear out, for each of these code objects.
pub data Overstated { ids: List<Size> }

// `twins` says which recompiled code object was made from each original's part of the source.
pub type Accepted {
  pub readonly source: Text,
  pub readonly statuses: List<Status>,
  pub readonly recompiled: List<Code>,
  pub readonly twins: List<Size?>,
}

// A stub reaches a `raise`, outside any handler, before it imports or defines anything. So no
// decorator, default, annotation, base or class body is worked out either.
spec fn raises_first(stub: [Instruction]) -> Bool {
  any end, last in stub {
    last.name == "RAISE_VARARGS"
      and last.handler is none
      and every at in 0..end { may_come_before_raise(stub, at) }
  }
}

fn may_come_before_raise(stub: [Instruction], at: Size) -> Bool {
  instruction = stub[at]
  if instruction.handler is not none or instruction.name == "MAKE_FUNCTION" { return false }
  if instruction.name == "IMPORT_NAME" { return instruction.meaning == "__future__" }

  // The only branch is on a list of one item, so it's never taken.
  instruction.target is none
    or (instruction.name == "POP_JUMP_FORWARD_IF_FALSE"
      and stub[..at].last() is some(test)
      and test.name == "BUILD_LIST"
      and test.argument == 1)
}

spec fn is_borne_out(
  original: [Code],
  id: Int,
  status: Status,
  recompiled: [Code],
  twin: Size?,
) -> Bool {
  other = twin else return status is :listed
  if id < 0 or id >= original.size or other >= recompiled.size { return false }

  // What stands in for a listed module, class or function can't pass for working code.
  if status is :listed {
    stub = recompiled[other].instructions
    return original[id].is_inline()
      or (raises_first(stub) and every instruction in stub { instruction.name != "RETURN_VALUE" })
  }

  if status is :own_code_matches {
    return original[id].flags % 2 == 0 and is_same_code(original[id], recompiled[other])
  }

  end = id + 1 + original[id].descendant_count
  other_end = other + 1 + recompiled[other].descendant_count
  end <= original.size
    and other_end <= recompiled.size
    and is_same_family(original[id..end], recompiled[other..other_end])
}

// Every code object has a status, and none says more than the recompiled code shows.
pub spec fn Accepted.is_true_of(self, original: [Code]) -> Bool {
  @statuses.size == original.size
    and @twins.size == original.size
    and every id in 0..original.size {
      is_borne_out(original, id, @statuses[id], @recompiled, @twins[id])
    }
}

pub fn accept(original: [Code], source: Str, statuses: [Status]) -> Accepted {
  require statuses.size == original.size
  claim if succeeds { result.source == source and result.statuses == statuses }
  claim if succeeds { result.is_true_of(original) }
  claim if succeeds {
    any Python.compile(text) returned marshaled {
      text == source
        and any Python.load(loaded) returned codes {
          loaded == marshaled and codes == result.recompiled
        }
    }
  }

  recompiled = Python.load(Python.compile(source))
  twins = pair(original, recompiled)
  var ids = List<Size>()
  for id, status in statuses {
    if not bears_out(original, id, status, recompiled, twins[id]) { ids.push(id) }
  }

  if not ids.is_empty() { fail Overstated { ids } }
  Accepted { source, statuses, recompiled, twins }
}

fn bears_out(original: [Code], id: Size, status: Status, recompiled: [Code], twin: Size?) -> Bool {
  claim result == is_borne_out(original, id, status, recompiled, twin)

  match (status, twin) {
    (_, none) => status is :listed
    (:listed, some(other)) => {
      stub = recompiled[other].instructions
      can_return = stub.any(each => each.name == "RETURN_VALUE")
      original[id].is_inline() or (begins_by_raising(stub) and not can_return)
    }
    (:verified, some(other)) =>
      compare.family_difference(code.family(original, id), code.family(recompiled, other)) is none
    (:own_code_matches, some(other)) => not original[id].has(:optimized)
      and compare.difference(original[id], recompiled[other]) is none
  }
}

fn begins_by_raising(stub: [Instruction]) -> Bool {
  claim result == raises_first(stub)

  for at, instruction in stub {
    if instruction.name == "RAISE_VARARGS" and instruction.handler is none { return true }
    if not may_come_before_raise(stub, at) { return false }
  }

  false
}

// Children pair up in order. What stands in for listed code keeps the functions and classes that it
// defines, but not its lambdas or comprehensions, so the two kinds are paired separately.
fn pair(original: [Code], recompiled: [Code]) -> List<Size?> {
  claim result.size == original.size

  var twins = List<Size?>.filled(original.size, none)
  twins[0] = 0
  for id in 0..original.size {
    twin = twins[id] else continue
    for is_inline in [false, true] {
      ours = children(original, id).filter(child => original[child].is_inline() == is_inline)
      theirs =
        children(recompiled, twin).filter(child => recompiled[child].is_inline() == is_inline)
      if ours.size == theirs.size {
        for nth, child in ours { twins[child] = theirs[nth] }
      }
    }
  }

  twins
}
