// What this program asks of Python 3.11. python.py answers the port, inside a sandbox.
import tasks
import ./code { Code, Constant }

pub data Rejected { reason: Text }

// One step in building an ast tree on a stack. The first two take their parts off the stack.
pub type Token =
  | node(class: Text, field_count: Size)
  | list(size: Size)
  | absent
  | number(Int)
  | identifier(Text)
  | literal(Constant)
  | annotation(source: Text)
  | comment(line: Text)
  | line_break  // It goes before the expression or the name that's on top of the stack.
  | same_line   // It stands among statements, and joins the lines before and after it.

pub port Python {
  // Unmarshals a module and lists its code objects, without running any of them.
  load(marshaled: [u8]) readonly -> List<Code> fails Rejected

  // The same for a file that may be hostile. If that takes too long, Python's process ends.
  load_untrusted(marshaled: [u8]) readonly within forever -> ok(List<Code>) | failed(Rejected)

  // Builds a tree from the tokens, and prints it.
  unparse(tokens: [Token]) readonly -> Text fails Rejected

  // Compiles a module without running it, and marshals the result. It refuses whatever a plain
  // `python3 -c 'import lost'` would refuse to compile.
  compile(source: Str) readonly -> List<u8> fails Rejected
}

const no_answer = "Python crashed or ran out of time while reading it"

// Loads a module that may have been damaged or tampered with.
pub fn load_checked(marshaled: [u8]) -> List<Code> {
  claim if succeeds {
    any Python.load_untrusted(loaded) returned answer {
      loaded == marshaled and answer == :ok(result)
    }
  }

  claim if succeeds {
    every code in result { code.hides_nothing() }
  }

  // Some damage makes marshal crash its process.
  answer = tasks.isolated(() => Python.load_untrusted(marshaled)) catch tasks.StopReport(_) {
    fail Rejected { reason: no_answer }
  }

  codes = match take answer {
    :ok(loaded) => loaded
    :failed(rejected) => fail rejected
    :timed_out | :canceled | :malformed => fail Rejected { reason: no_answer }
  }

  if codes[0].kind() is not :module { fail Rejected { reason: "its code isn't a module's" } }
  for id, code in codes {
    if id > 0 and code.kind() is :module { fail Rejected { reason: "it has a module inside it" } }
    if not code.is_fully_listed() {
      fail Rejected { reason: "{code.qualified_name} has instructions that dis doesn't list" }
    }
  }

  codes
}

pub fn compile_and_load(source: Str) -> List<Code> { Python.load(Python.compile(source)) }
