fn file_with(magic: u16) -> List<u8> { concat([magic.le_bytes(), "\r\n", [u8(0); 12], "code"]) }

expect strip(file_with(3495)) == "code".bytes
expect strip("") fails Refusal.not_compiled
expect strip("print('this is source')") fails Refusal.not_compiled
expect strip(file_with(3495)[..15]) fails Refusal.cut_short

test "every other magic number is refused" {
  for number in 0..65536 {
    magic = u16(number)
    if magic != 3495 {
      expect strip(file_with(magic)) fails Refusal.other_version(_)
    }
  }
}

test interpreter {
  62211 => "Python 2"
  3413  => "Python 3.8"
  3439  => "Python 3.10"
  3494  => "a preview of Python 3.11"
  3531  => "Python 3.12"
  3571  => "Python 3.13"
  384   => "another interpreter"
}
