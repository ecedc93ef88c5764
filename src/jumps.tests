// The reader is given whatever a file holds, so its jumps may go anywhere.
import ./code { Code }
import ./python
import ./reader

const heads: List<Text> = [
  "if a", "if a or b", "if a if b else a", "while a", "while True", "for a, b in a",
]

fn expect_read_or_stuck(codes: [Code]) {
  _ = reader.salvage(codes, 1)
  _ = reader.read_body(codes, 1) catch stuck {
    expect codes[1].instructions.any(each => each.offset == stuck.offset)
    return
  }
}

test "wherever any two jumps go, the reader gives statements or one of the instructions" {
  var codes = python.compile_and_load("def f(a, b):\n {each(heads)}:\n  {each(heads)}: a\n b")
  original = copy codes[1].instructions
  jumps = List.filled_by(original.size, nth => nth).filter(nth => original[nth].target is not none)
  for first in jumps {
    for second in jumps.filter(nth => nth > first) {
      codes[1].instructions = original
      for first_target in original {
        codes[1].instructions[first].target = first_target.offset
        for second_target in original {
          codes[1].instructions[second].target = second_target.offset
          expect_read_or_stuck(codes)
        }
      }
    }
  }
}
