// Proposes source for a file's code objects, and keeps what compiles to the same code.
import ./accept { Accepted, Status }
import ./code { Code }
import ./compare
import ./listing { Reason }
import ./printer
import ./python { Rejected }
import ./reader
import ./syntax { Body, Statement }

pub fn rebuild(codes: [Code]) -> Accepted {
  claim result.is_true_of(codes)

  var draft = Draft {
    codes,
    bodies: List.filled(codes.size, Body {}),
    statuses: List.filled(codes.size, Status.listed),
  }

  draft.try_source(0) catch Reason(reason) {
    draft.bodies[0].statements = [failure(codes[0])]
    draft.bodies[0].comment = listing.list(codes, 0, reason)
    for id in 1..codes.size {
      draft.bodies[0].comment += listing.list(codes, id, :inside_listed)
    }
  }

  source = printer.print_module(draft.bodies) catch e { panic("can't print the draft: {e.reason}") }
  accept.accept(codes, source, draft.statuses) catch _ { panic("the draft isn't accepted") }
}

type Draft { codes: [Code], bodies: List<Body>, statuses: List<Status> }

// Reads a code object's statements, and fails with the reason if they don't compile to it again.
fn Draft.try_source(edit self, id: Size) {
  codes = @codes
  if not listing.unsupported_offsets(codes, id).is_empty() { fail Reason.unsupported }

  for each, code in codes {
    if code.is_inline() { continue }
    @bodies[each].statements = reader.read_body(codes, each) catch e {
      fail Reason.not_understood(e.offset)
    }
  }

  recompiled = @compile() catch e { fail Reason.not_compilable(e.reason) }
  if compare.family_difference(codes, recompiled) is some(difference) {
    fail Reason.differs(difference, first_different_offset(codes[id], recompiled[id]))
  }

  @statuses.fill(:verified)
}

fn Draft.compile(self) -> List<Code> { python.compile_and_load(printer.print_module(@bodies)) }

// A jump's argument changes with whatever it jumps over, so it's no guide to where the trouble is.
fn first_different_offset(original: Code, recompiled: Code) -> Size? {
  for nth, ours in original.instructions {
    theirs = recompiled.instructions.get(nth) else return ours.offset
    if ours.name != theirs.name or (ours.target is none and ours.meaning != theirs.meaning) {
      return ours.offset
    }
  }

  none
}

fn failure(code: Code) -> Statement {
  message = "{code.qualified_name} wasn't recovered"
  :raise(:call(:name("NotImplementedError"), [:constant(:string(message.into_bytes()))], []), none)
}
