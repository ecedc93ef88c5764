test "each item knows what jumps to it, in order" {
  targets: List<Size?> = [3, none, 3, none, 3, 0]
  found = Sources.new(targets, target => target)
  expect found.to(3) == [0, 2, 4] and found.to(0) == [5]
  expect found.has(3) and not found.has(1) and found.to(1).is_empty()
  expect found.is_entered(3, start: 1) and not found.is_entered(0, start: 5)
}
