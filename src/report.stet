// The finished text: a module in which a comment above each definition says how far to trust it.
import ./accept { Status }
import ./code { Code, children }
import ./listing { Reason }
import ./printer
import ./syntax { Body }

pub type Outcome =
  | verified
  | own_code_matches
  | stubbed(Reason)
  | only_listed  // It isn't in the source at all, so it's listed with the stub around it.

pub fn Outcome.status(self) -> Status {
  match self {
    :verified => :verified
    :own_code_matches => :own_code_matches
    :stubbed(_) | :only_listed => :listed
  }
}

const stub_warning =
  "Below is only a stub. It keeps imports and definitions, but not the conditions around them."

pub fn print(codes: [Code], take bodies: List<Body>, outcomes: [Outcome]) -> Text {
  // Python looks for an encoding in the first two lines, so they mustn't quote the compiled file.
  bodies[0].comment = [
    "Rebuilt from a compiled Python 3.11 file.",
    summary(codes, outcomes.map(outcome => outcome.status())),
    "",
  ]
  label(codes, edit bodies, outcomes, 0, is_in_stub: false)
  printer.print_module(bodies) catch e {
    panic("the module printed in its trial, but not now: {e.reason}")
  }
}

// How many functions are verified and how many aren't, and how much else is listed.
data Tally { verified: Int = 0, not_recovered: Int = 0, others: Int = 0 }

fn tally(codes: [Code], statuses: [Status]) -> Tally {
  require statuses.size == codes.size
  claim result.verified == range_list(0, codes.size)
    .count(id => codes[id].kind() is :function and statuses[id] is :verified)
  claim result.not_recovered == range_list(0, codes.size)
    .count(id => codes[id].kind() is :function and statuses[id] is not :verified)
  claim result.others == range_list(0, codes.size)
    .count(id => codes[id].kind() is not :function and statuses[id] is :listed)

  // Nobody is told that nothing's missing while something is listed.
  claim if statuses.has(:listed) { result.not_recovered + result.others > 0 }

  var counts = Tally {}
  for id, code in codes {
    match (code.kind(), statuses[id]) {
      (:function, :verified) => counts.verified += 1
      (:function, _) => counts.not_recovered += 1
      (_, :listed) => counts.others += 1
      else => {}
    }
  }

  counts
}

pub fn summary(codes: [Code], statuses: [Status]) -> Text {
  Tally { verified, not_recovered, others } = tally(codes, statuses)
  "Functions: {verified} verified, {not_recovered} not recovered. Other code objects not recovered: {others}."
}

// The comment on one module, class or function.
fn verdict(codes: [Code], id: Size, outcome: Outcome) -> List<Text> {
  claim result.size > 0
  claim result[0].starts_with("VERIFIED") == (outcome.status() is :verified)
  claim result[0].starts_with("PARTLY RECOVERED") == (outcome.status() is :own_code_matches)
  claim result[0].starts_with("NOT RECOVERED") == (outcome.status() is :listed)

  title = "{codes[id].kind().noun} {codes[id].qualified_name}"
  match outcome {
    :verified => ["VERIFIED: {title}"]
    :own_code_matches => [
      "PARTLY RECOVERED: {title}. Its own statements match, but something inside it is listed.",
    ]
    :stubbed(reason) => listing.list(codes, id, reason) + [stub_warning]
    :only_listed => panic("code that isn't in the source has no place for a label")
  }
}

fn label(codes: [Code], edit bodies: [Body], outcomes: [Outcome], id: Size, is_in_stub: Bool) {
  var comment = verdict(codes, id, outcomes[id])
  if is_in_stub { comment.insert(1, unchecked_header(codes[id])) }
  for child in children(codes, id) {
    if outcomes[child] is :only_listed {
      for member in child..=child + codes[child].descendant_count {
        comment.append([""] + listing.list(codes, member, :inside_listed))
      }
    } else if not codes[child].is_inline() {
      label(codes, edit bodies, outcomes, child, is_in_stub: outcomes[id] is :stubbed(_))
    }
  }

  bodies[id].comment.append(comment)
}

// These are worked out by the code around a definition, so they're only checked along with that.
fn unchecked_header(code: Code) -> Text {
  parts = if code.kind() is :class {
    "decorators or bases"
  } else {
    "decorators, defaults or annotations"
  }

  "Any {parts} are unchecked and may be missing, since the code around it wasn't recovered."
}
