// The 16 bytes at the start of a .pyc file, which say which interpreter wrote it.
must only panic explicitly

const header_size = 16

// Every release of Python 3.11 writes this number. Its alphas wrote lower ones.
const magic_of_3_11 = 3495

pub type Refusal = not_compiled | other_version(u16) | cut_short

Refusal is Shown {
  fn text(self) -> Text {
    match self {
      :not_compiled => "it isn't a compiled Python file"
      :cut_short => "it's damaged: it ends inside its header"
      :other_version(magic) =>
        "it's from {interpreter(magic)} (magic number {magic}), and only Python 3.11 can be read"
    }
  }
}

table interpreter(magic: u16) -> Str {
  3000..=3359   => "Python 3.5 or earlier"
  3360..=3389   => "Python 3.6"
  3390..=3399   => "Python 3.7"
  3400..=3419   => "Python 3.8"
  3420..=3429   => "Python 3.9"
  3430..=3449   => "Python 3.10"
  3450..=3494   => "a preview of Python 3.11"
  3500..=3549   => "Python 3.12"
  3550..=3599   => "Python 3.13"
  3600..=3649   => "Python 3.14"
  50823..=62211 => "Python 2"
  else          => "another interpreter"
}

// Returns the marshaled code that follows the header.
pub fn strip(file: [u8]) -> [u8] {
  claim succeeds
    == (file.size >= 16
      and file[0] == 0xa7
      and file[1] == 0x0d
      and file[2] == 0x0d
      and file[3] == 0x0a)
  claim if succeeds { result == file[16..] }

  [low, high, '\r', '\n', ..] = file else fail Refusal.not_compiled
  magic = u16(high) * 256 + u16(low)
  if magic != magic_of_3_11 { fail Refusal.other_version(magic) }
  if file.size < header_size { fail Refusal.cut_short }
  file[header_size..]
}
