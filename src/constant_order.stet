// Guesses at source that no instruction shows, from the order of a code object's constants.
//
// The compiler adds a constant to the end of the list when it first meets it, even if nothing ends
// up loading it. So a constant's place among those that are loaded tells where it was written.
import ./code { Code, Constant }
import ./steps { Index, Offset, Step, end_of }

const one = Constant.integer("1")
const yes = Constant.boolean(true)

// How far the compiler had got at some point: the constants that it had met, and the steps to come.
type Progress { constants: [Constant], met: List<Constant>, rest: [Step<Index>] }

// Says whether a constant is first loaded from this point on.
fn Progress.is_upcoming(self, constant: Constant) -> Bool {
  not @met.has(constant)
    and @rest.any(step => step.op is :compute(:load(:constant(loaded))) and loaded == constant)
}

// Returns all of those, in the order that they're loaded.
fn Progress.upcoming(self) -> Set<Constant> { Set.of(loaded_by(@rest)).difference(Set.of(@met)) }

// Returns the test of the `while 1` or `while True` that begins at `head`. Both compile to a NOP.
pub fn endless_test(code: Code, steps: [Step<Index>], head: Index) -> Constant {
  one_at = code.constants.find(one) else return yes
  yes_at = code.constants.find(yes) else return one

  // The instructions include the copies of a `finally`, which have no steps. Several idioms add
  // None with no step that loads it, so it's never counted as upcoming.
  met = places_used(code, ["LOAD_CONST"], before: steps[head].offset)
    .map(place => copy code.constants[place])
  progress = Progress { constants: code.constants, met: met + [:nothing], rest: steps[head..] }
  if progress.is_true_due(yes_at, one_at) { return yes }

  // The test was added no later than the first upcoming constant. The search for that skips the
  // first place, which a docstring takes wherever else it's used.
  upcoming = progress.upcoming()
  latest = 1 + (code.constants[1..].find_where(each => upcoming.has(each)) else code.constants.size)
  if yes_at > latest { return one }

  // True is there in time, so it's the 1 only if that is too, and no load can have added it.
  is_one_loaded = progress.met.has(one) or upcoming.keys().first() == one
  if one_at <= latest and not is_one_loaded { one } else { yes }
}

// Says whether it takes a `while True` here to explain where True is.
fn Progress.is_true_due(self, yes_at: Size, one_at: Size) -> Bool {
  if @met.has(yes) { return false }
  if yes_at < one_at { return true }

  // The 1 may be an earlier loop's. Then a True that nothing loads follows what came since.
  before = @constants[yes_at - 1]
  before != :nothing and @met.has(before) and not @is_upcoming(yes)
}

// At the end of a function, `pass` and `return None` have the same instructions, but only the
// `return` adds None. Says whether they're a `pass` at `at`, or none if the order doesn't tell.
pub fn is_pass(code: Code, steps: [Step<Index>], at: Index) -> Bool? {
  none_at = try code.constants.find(:nothing)
  if none_at == 0 { return none }

  progress = Progress { constants: code.constants, met: loaded_by(steps[..at]), rest: steps[at..] }
  is_added_later = progress.is_upcoming(code.constants[none_at - 1])
  if is_added_later { return true }

  is_latest = code.constants.get(none_at + 1) is some(next) and not progress.met.has(next)
  if is_latest { false } else { none }
}

// Returns the place of a constant that was added just before `offset`, and that nothing loads.
// `taken` is the place of the last such constant that's accounted for.
pub fn unloaded_place(code: Code, offset: Offset, taken: Int) -> Int? {
  uses: [Str] = ["LOAD_CONST", "KW_NAMES"]
  place = 1 + max(taken, places_used(code, uses, before: offset).max() else 0)
  if places_used(code, uses, before: end_of(code)).has(place) { none } else { place }
}

// Returns the places of the constants that instructions with these names use.
fn places_used(code: Code, names: [Str], before: Offset) -> List<Int> {
  code.instructions.filter_map(each => {
    if Offset(each.offset) < before and names.has(each.name) { each.argument } else { none }
  })
}

fn loaded_by(steps: [Step<Index>]) -> List<Constant> {
  steps.filter_map(step => {
    :compute(:load(:constant(constant))) = step.op else return none
    constant
  })
}
