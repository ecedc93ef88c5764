import server/scenarios { CommandResult, run_command, write_file }
import ./python { Python }

fn with_tool(scene: fn()) { scenarios.run(main, autostart: false, scene) }

fn refusal(reason: Str) -> CommandResult {
  CommandResult { exit_code: 2, stderr: "rebuild: lost.pyc is refused: {reason}\n" }
}

test "a file that isn't from Python 3.11 is refused" with scenarios {
  with_tool(() => {
    write_file("lost.pyc", concat([[0xcb, 0x0d], "\r\n", [u8(0); 12]]))
    expect run_command("lost.pyc")
      == refusal("it's from Python 3.12 (magic number 3531), and only Python 3.11 can be read")

    write_file("lost.pyc", "x = 1\n")
    expect run_command("lost.pyc") == refusal("it isn't a compiled Python file")
  })
}

test "a missing file is reported" with scenarios {
  with_tool(() => {
    expect run_command("x")
      == CommandResult { exit_code: 2, stderr: "rebuild: \"x\": no such file or folder\n" }
  })
}

test "a damaged file is refused" with scenarios {
  with_tool(() => {
    write_file("lost.pyc", concat([[0xa7, 0x0d], "\r\n", [u8(0); 12]]))
    expect run_command("lost.pyc")
      == refusal("it can't be loaded: EOFError: EOF read where object expected")
  })
}

fn compiled(source: Str) -> List<u8> {
  concat([[0xa7, 0x0d], "\r\n", [u8(0); 12], Python.compile(source)])
}

test "the summary counts functions, and the other code that's listed" with scenarios {
  file = compiled("""
    class A:
        match a:
            case []: b = lambda: [c for c in d]
        def f(): pass
        def g():
            match a:
                case []: pass
    def h(): return lambda: 1
    """)
  summary = "Functions: 2 verified, 1 not recovered. Other code objects not recovered: 3."
  with_tool(() => {
    write_file("lost.pyc", file)
    result = run_command("lost.pyc")
    expect result.stdout.lines()[1] == "# {summary}"
    expect result.stderr == "rebuild: {summary}\n"
  })
}

test "the exit code says whether everything was recovered" with scenarios {
  (whole, partial) = (compiled("x = f(1)"), compiled("match a:\n case []: f(1)"))
  with_tool(() => {
    write_file("whole.pyc", whole)
    result = run_command("whole.pyc")
    expect result.exit_code == 0 and result.stdout.ends_with("\nx = f(1)\n")

    write_file("partial.pyc", partial)
    listed = run_command("partial.pyc")
    expect listed.exit_code == 1 and listed.stdout.contains("MATCH_SEQUENCE  <-- unsupported")
  })
}

test "source that has a try is refused, and so are older and empty files" with scenarios {
  cases: List<(Text, Text)> = [
    ("try:\n    import json\nexcept ImportError:\n    json = None\n", "refused"),
    ("o\r\r\n{"\u{0}".repeat(12)}N", "3.10"),
    ("U\r\r\n{"\u{0}".repeat(12)}N", "3.8"),
    ("", "refused"),
  ]
  (contents, reason) = each(cases)
  with_tool(() => {
    write_file("lost.pyc", contents)
    result = run_command("lost.pyc")
    expect result.exit_code == 2 and result.stdout == "" and result.stderr.contains(reason)
  })
}
