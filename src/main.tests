import server/scenarios { CommandResult, run_command, write_file }

fn with_tool(scene: fn()) { scenarios.run(main, autostart: false, scene) }

fn refusal(reason: Str) -> CommandResult {
  CommandResult { exit_code: 2, stderr: "rebuild: lost.pyc is refused: {reason}\n" }
}

test "a file that isn't from Python 3.11 is refused" with scenarios {
  with_tool(() => {
    write_file("lost.pyc", concat([[0xcb, 0x0d], "\r\n", [u8(0); 12]]))
    expect run_command("lost.pyc")
      == refusal("it's from Python 3.12 (magic number 3531), and only Python 3.11 can be read")

    write_file("lost.pyc", "x = 1\n")
    expect run_command("lost.pyc") == refusal("it isn't a compiled Python file")
  })
}

test "a missing file is reported" with scenarios {
  with_tool(() => {
    expect run_command("x")
      == CommandResult { exit_code: 2, stderr: "rebuild: \"x\": no such file or folder\n" }
  })
}

test "a damaged file is refused" with scenarios {
  with_tool(() => {
    write_file("lost.pyc", concat([[0xa7, 0x0d], "\r\n", [u8(0); 12]]))
    expect run_command("lost.pyc")
      == refusal("it's damaged: EOFError: EOF read where object expected")
  })
}
