import io
import server/scenarios { CommandResult, main_host, read_file, run_command, write_file }
import ./helpers { without_comments }
import ./python { Python }

fn with_tool(scene: fn()) { scenarios.run(main, autostart: false, scene) }

const header_of_3_11: List<u8> = concat([[0xa7, 0x0d], "\r\n", [u8(0); 12]])

fn compiled(source: Str) -> List<u8> { concat([header_of_3_11, Python.compile(source)]) }

const double = "def double(n=1):\n    return 2 * n\n"
const with_match = "def f(a):\n    match a:\n        case [x]:\n            return x\n"

const summary_of_double =
  "rebuild: Functions: 1 verified, 0 not recovered. Other code objects not recovered: 0.\n"

fn all_files() -> List<Text> { main_host().edit_disk(disk => disk.files.keys().sorted()) }

fn has_folder(path: Str) -> Bool { main_host().run_function(() => io.exists("./{path}")) }

fn refusal(file: Str, reason: Str) -> CommandResult {
  CommandResult { exit_code: 2, stderr: "rebuild: {file} is refused: {reason}\n" }
}

const not_compiled = "it isn't a compiled Python file"

// The contents of a file with another magic number, and the reason that it's refused.
fn from_other_version(version: Str, magic: u16) -> (List<u8>, Text) {
  (
    concat([magic.le_bytes(), "\r\n", [u8(0); 12], "N"]),
    "it's from {version} (magic number {magic}), and only Python 3.11 can be read",
  )
}

// Whatever the options, a run that gets no further than its file says the same and creates nothing.
fn expect_only_message(file: Str, expected: CommandResult) {
  before = all_files()
  for options in ["", "--into out", "--into out/shop", "--into shop"] {
    expect run_command("{options} {file}") == expected
    expect all_files() == before and not has_folder("out")
  }
}

test "a file that's not compiled, damaged or from another version is refused" with scenarios {
  cases: List<(List<u8>, Text)> = [
    ([], not_compiled),
    (copy "x = 1\n".bytes, not_compiled),
    (copy double.bytes, not_compiled),
    (copy "try:\n    import json\nexcept ImportError:\n    json = None\n".bytes, not_compiled),
    (header_of_3_11, "it can't be loaded: EOFError: EOF read where object expected"),
    from_other_version("Python 3.8", 3413),
    from_other_version("Python 3.10", 3439),
    from_other_version("a preview of Python 3.11", 3450),
    from_other_version("Python 3.12", 3531),
  ]
  (contents, reason) = each(cases)
  file = each(
    "lost.pyc",
    "__pycache__/lost.cpython-310.pyc",
    "shop/__pycache__/cart.cpython-310.pyc",
    "shop/__pycache__/cart.cpython-311.pyc",
  )
  with_tool(() => {
    write_file(file, contents)
    expect_only_message(file, refusal(file, reason))
  })
}

test "a file that can't be read is reported" with scenarios {
  (file, reason) = each(
    ("x", "no such file or folder"),
    ("missing.pyc", "no such file or folder"),
    ("kept/cart.cpython-311.pyc", "no such file or folder"),
    ("__pycache__", "it's a folder"),
    ("__pycache__/", "it's a folder"),
  )
  with_tool(() => {
    write_file("__pycache__/lost.cpython-311.pyc", "")
    write_file("shop/__pycache__/cart.cpython-311.pyc", "")
    stderr = "rebuild: \"{file}\": {reason}\n"
    expect_only_message(file, CommandResult { exit_code: 2, stderr })
  })
}

test "a name that begins with a dot is refused, but only for saving" with scenarios {
  (file, contents) = (each(".pyc", "a/.lost.pyc"), compiled(double))
  with_tool(() => {
    write_file(file, contents)
    expect run_command("--into other {file}") == refusal(file, "its name begins with a dot")
    expect not has_folder("other")
    expect run_command(file).exit_code == 0
  })
}

test "such a name is refused for saving before the file is read" with scenarios {
  (file, contents, reason) = each(
    ("__pycache__/.cpython-311.pyc", "", not_compiled[..]),
    (
      ".lost.pyc",
      "a\r\r\n",
      "it's from Python 3.9 (magic number 3425), and only Python 3.11 can be read",
    ),
  )
  with_tool(() => {
    write_file(file, contents)
    expect run_command("--into . {file}") == refusal(file, "its name begins with a dot")
    expect run_command(file) == refusal(file, reason)
    expect all_files() == [file]
  })
}

test "the summary counts functions, and the other code that's listed" with scenarios {
  file = compiled("""
    class A:
        match a:
            case []: b = lambda: [c for c in d]
        def f(): pass
        def g():
            match a:
                case []: pass
    def h(): return lambda: 1
    """)
  summary = "Functions: 2 verified, 1 not recovered. Other code objects not recovered: 3."
  with_tool(() => {
    write_file("lost.pyc", file)
    result = run_command("lost.pyc")
    expect result.stdout.lines()[1] == "# {summary}"
    expect result.stderr == "rebuild: {summary}\n"
  })
}

test "the exit code says whether everything was recovered" with scenarios {
  (whole, partial) = (compiled("x = f(1)"), compiled("match a:\n case []: f(1)"))
  with_tool(() => {
    write_file("whole.pyc", whole)
    result = run_command("whole.pyc")
    expect result.exit_code == 0 and result.stdout.ends_with("\nx = f(1)\n")

    write_file("partial.pyc", partial)
    listed = run_command("partial.pyc")
    expect listed.exit_code == 1 and listed.stdout.contains("MATCH_SEQUENCE  <-- unsupported")
  })
}

test "a module is saved as it's printed, under its compiled file's name" with scenarios {
  cases: List<(Text, Text, Text)> = [
    ("out", "lost.pyc", "out/lost.py"),
    ("out/", "lost", "out/lost.py"),
    ("out", "__pycache__/lost.cpython-311.pyc", "out/lost.py"),
    ("out", "./.a/b.c/lost.cpython-311.opt-1.pyc", "out/lost.py"),
    ("new/.my shop", "café 2.pyc", "new/.my shop/café 2.py"),
  ]
  (folder, file, saved) = each(cases)
  contents = compiled(double)
  with_tool(() => {
    write_file(file, contents)
    printed = run_command("'{file}'").stdout
    expect run_command("--into '{folder}' '{file}'")
      == CommandResult { stderr: "{summary_of_double}rebuild: saved {saved}\n" }
    expect read_file(saved) == printed
    expect all_files().size == 2
  })
}

test "a package's modules are saved side by side" with scenarios {
  contents = compiled(double)
  with_tool(() => {
    for file in ["__init__.cpython-311.opt-1.pyc", "cart.cpython-311.pyc"] {
      write_file("__pycache__/{file}", contents)
      expect run_command("--into new/shop __pycache__/{file}").exit_code == 0
    }

    expect all_files()[2..] == ["new/shop/__init__.py", "new/shop/cart.py"]
  })
}

test "a module with a listing is saved too, with exit code 1" with scenarios {
  contents = compiled(with_match)
  with_tool(() => {
    write_file("kinds.pyc", contents)
    printed = run_command("kinds.pyc")
    expect printed.stdout.contains("# NOT RECOVERED: function f")
    expect run_command("--into out kinds.pyc")
      == CommandResult { exit_code: 1, stderr: "{printed.stderr}rebuild: saved out/kinds.py\n" }
    expect read_file("out/kinds.py") == printed.stdout
  })
}

test "an async generator's stub is printed and saved, in a file that hides its error"
    with scenarios {
  contents = compiled("""
    class NotImplementedError(Exception):
        pass
    async def f(a):
        def g():
            return a
        match a:
            case [x]:
                yield x
    """)
  summary =
    "rebuild: Functions: 1 verified, 1 not recovered. Other code objects not recovered: 0.\n"
  with_tool(() => {
    write_file("lost.pyc", contents)
    printed = run_command("lost.pyc")
    expect printed.exit_code == 1 and printed.stderr == summary
    expect printed.stdout.contains("# VERIFIED: class NotImplementedError\n")
    expect printed.stdout.contains("# VERIFIED: function f.<locals>.g\n")
    expect without_comments(printed.stdout) == """
      class NotImplementedError(Exception):
          pass
      async def f(a):
          if ['stub']:
              raise __import__('builtins').NotImplementedError("f wasn't recovered")
          def g():
              return a
          raise __import__('builtins').NotImplementedError("f wasn't recovered")
          yield
      """

    expect run_command("--into a//b/ lost.pyc")
      == CommandResult { exit_code: 1, stderr: "{summary}rebuild: saved a/b/lost.py\n" }
    expect read_file("a/b/lost.py") == printed.stdout
  })
}

fn not_saved(path: Str, reason: Str) -> CommandResult {
  CommandResult { exit_code: 3, stderr: "rebuild: the module wasn't saved: \"{path}\": {reason}\n" }
}

test "a folder that can't be made gives exit code 3" with scenarios {
  contents = compiled(double)
  with_tool(() => {
    write_file("lost.pyc", contents)
    expect run_command("--into /dev/null/out lost.pyc")
      == not_saved("/dev/null/out", "it isn't a folder")
  })
}

test "a file that's already there is never replaced" with scenarios {
  contents = compiled(double)
  with_tool(() => {
    write_file("lost.pyc", contents)
    printed = run_command("lost.pyc").stdout
    mine = each("", printed.replace("2 * n", "3 * n"), printed + "# Mended by hand.\n")
    write_file("out/lost.py", mine)
    expect run_command("--into out lost.pyc") == not_saved("out/lost.py", "it already exists")
    expect read_file("out/lost.py") == mine
    expect all_files() == ["lost.pyc", "out/lost.py"]
  })
}

test "saving the same module again succeeds" with scenarios {
  contents = compiled(double)
  with_tool(() => {
    write_file("lost.pyc", contents)
    first = run_command("--into out lost.pyc")
    expect first.exit_code == 0 and run_command("--into out lost.pyc") == first
    expect read_file("out/lost.py") == run_command("lost.pyc").stdout
    expect all_files() == ["lost.pyc", "out/lost.py"]
  })
}

test "a compiled file isn't replaced by its own source" with scenarios {
  contents = compiled(double)
  with_tool(() => {
    write_file("out/lost.py", contents)
    expect run_command("--into out out/lost.py") == not_saved("out/lost.py", "it already exists")
    expect scenarios.read_file_bytes("out/lost.py") == contents
  })
}

test "the help describes --into" with scenarios {
  help = """
    usage: rebuild [options] FILE.pyc
    Rebuilds source from a file that Python 3.11 compiled, and lists what it can't recover.
      --into FOLDER  save it as FOLDER/NAME.py instead of printing it, but never replace a file
      -h, --help
    """
  with_tool(() => {
    expect run_command("--help") == CommandResult { stdout: "{help}\n" }
    expect all_files().is_empty()
  })
}

test "only one file is rebuilt at a time" with scenarios {
  with_tool(() => {
    for file in ["a.pyc", "b.pyc"] { write_file(file, "") }
    result = run_command("--into out a.pyc b.pyc")
    expect result.exit_code == 2 and result.stdout == "" and result.stderr.contains("many")
    expect all_files() == ["a.pyc", "b.pyc"] and not has_folder("out")
  })
}

test "whatever fails, a module is saved whole or not at all" with scenarios {
  contents = compiled(double)
  with_tool(() => {
    write_file("lost.pyc", contents)
    scenarios.check_all_or_nothing("--into new/shop lost.pyc")
  })
}

test "a disk that fills up leaves no part of the module" with scenarios {
  contents = compiled(double)
  with_tool(() => {
    write_file("lost.pyc", contents)
    main_host().edit_disk(disk => { disk.free_bytes = 100 })
    expect run_command("--into out lost.pyc") == not_saved("out/lost.py", "the disk is full")
    expect all_files() == ["lost.pyc"]
  })
}

test "two runs that save under one name act as if one came first" with scenarios {
  (ours, theirs) = (compiled(double), compiled(each(double, "x = 1")))
  with_tool(() => {
    write_file("a/lost.pyc", ours)
    write_file("b/lost.pyc", theirs)
    scenarios.check_concurrent("--into out a/lost.pyc", "--into out b/lost.pyc")
  })
}

fn move_first(reason: Str) -> CommandResult {
  message = "something in it is listed, and {reason}. Move the compiled file elsewhere first."
  CommandResult { exit_code: 3, stderr: "rebuild: the module wasn't saved: {message}\n" }
}

fn would_overwrite(path: Str) -> CommandResult {
  move_first("Python could overwrite {path} with its stubs")
}

test "a stub isn't saved where Python would overwrite its compiled file" with scenarios {
  (folder, cache) = each(("shop", "shop/__pycache__"), (".", "__pycache__"))
  name = each("cart.cpython-311.pyc", "cart.cpython-311.opt-1.pyc")
  contents = compiled(with_match)
  with_tool(() => {
    write_file("{cache}/{name}", contents)
    expect run_command("--into {folder} {cache}/{name}")
      == would_overwrite("{folder}/__pycache__/{name}")
    expect all_files() == ["{cache}/{name}"]
  })
}

test "only a name like NAME.*.pyc keeps a stub from being saved" with scenarios {
  cases: List<(Text, Bool)> = [
    ("cart.cpython-312.pyc", true),
    ("cart.cpython-311-pytest-8.0.pyc", true),
    ("cart..pyc", true),
    ("cart.pyc", false),
    ("cart.cpython-311.pyc.bak", false),
    ("my.cart.cpython-311.pyc", false),
  ]
  ((name, is_at_risk), contents) = (each(cases), compiled(with_match))
  with_tool(() => {
    write_file("cart.pyc", contents)
    write_file("shop/__pycache__/{name}", "")
    result = run_command("--into shop/ cart.pyc")
    expect (result == would_overwrite("shop/__pycache__/{name}")) == is_at_risk
    expect (read_file("shop/cart.py") is none) == is_at_risk
  })
}

test "a __pycache__ that can't be looked into only keeps a stub from being saved" with scenarios {
  (file, reason) =
    each(("shop/__pycache__/other", "access is denied"), ("shop/__pycache__", "it isn't a folder"))
  (partial, whole) = (compiled(with_match), compiled(double))
  with_tool(() => {
    write_file("cart.pyc", partial)
    write_file("whole.pyc", whole)
    write_file(file, "")
    if file.ends_with("other") {
      main_host().edit_disk(disk => { disk.denied = ["shop/__pycache__"] })
    }

    error = "\"shop/__pycache__\": {reason}"
    expect run_command("--into shop cart.pyc")
      == move_first("its compiled file may be in a folder that can't be looked into ({error})")
    expect read_file("shop/cart.py") is none
    expect run_command("--into shop whole.pyc").exit_code == 0
  })
}

test "a stub is saved once its compiled file is moved, and then counts as saved" with scenarios {
  contents = compiled(with_match)
  with_tool(() => {
    write_file("kept/cart.cpython-311.pyc", contents)
    write_file("shop/__pycache__/carts.cpython-311.pyc", contents)
    first = run_command("--into shop kept/cart.cpython-311.pyc")
    expect first.exit_code == 1 and first.stderr.ends_with("rebuild: saved shop/cart.py\n")
    expect read_file("shop/cart.py") == run_command("kept/cart.cpython-311.pyc").stdout

    write_file("shop/__pycache__/cart.cpython-311.pyc", "what importing it wrote")
    expect run_command("--into shop kept/cart.cpython-311.pyc") == first
  })
}

test "a module with nothing listed is saved beside its compiled file" with scenarios {
  contents = compiled(double)
  with_tool(() => {
    write_file("shop/__pycache__/cart.cpython-311.pyc", contents)
    expect run_command("--into shop shop/__pycache__/cart.cpython-311.pyc")
      == CommandResult { stderr: "{summary_of_double}rebuild: saved shop/cart.py\n" }
  })
}
