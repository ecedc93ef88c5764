// The table of what jumps where. Both ends of a jump are indexes into one list, of instructions or
// of steps.
pub type Sources { by_target: Map<Size, List<Size>> }

// `target_of` gives the index that an item jumps to.
pub fn Sources.new<T>(items: [T], target_of: fn(T) -> Size?) -> Sources {
  var by_target = Map<Size, List<Size>>()
  for at, item in items {
    if target_of(item) is some(target) { by_target.get_or_insert(target, []).push(at) }
  }

  Sources { by_target }
}

// Returns the items that jump to this one, in order.
pub fn Sources.to(self, target: Size) -> [Size] { @by_target.get(target) else [] }

pub fn Sources.has(self, target: Size) -> Bool { @by_target.has(target) }

// Says whether an item that comes before `start` jumps to `target`.
pub fn Sources.is_entered(self, target: Size, start: Size) -> Bool {
  @to(target).first() is some(source) and source < start
}
