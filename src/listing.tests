import ./python { Python }

test "a listing marks jump targets and unsupported instructions" {
  codes = python.compile_and_load(
    "def f():\n 'Tries\\n  it.'\n try:\n  return 1\n except:\n  match a:\n   case []: raise"
  )
  expect list(codes, 1, :unsupported).join("\n") == """
    NOT RECOVERED: function f, from line 1
    Why: it has unsupported instructions (MATCH_SEQUENCE, GET_LEN).
    Docstring: Tries it.
      line    offset  instruction
         1         0  RESUME 0
         3         2  NOP
         4         4  LOAD_CONST 1 (1)
         4         6  RETURN_VALUE
                   8  PUSH_EXC_INFO
         5        10  POP_TOP
         6        12  LOAD_GLOBAL 0 (a)
         7        24  MATCH_SEQUENCE  <-- unsupported
         7        26  POP_JUMP_FORWARD_IF_FALSE 8 (to 44)
         7        28  GET_LEN  <-- unsupported
         7        30  LOAD_CONST 2 (0)
         7        32  COMPARE_OP 2 (==)
         7        38  POP_JUMP_FORWARD_IF_FALSE 2 (to 44)
         7        40  POP_TOP
         7        42  RAISE_VARARGS 0
         7 >>     44  POP_TOP
         7        46  POP_EXCEPT
         7        48  LOAD_CONST 3 (None)
         7        50  RETURN_VALUE
                  52  COPY 3
                  54  POP_EXCEPT
                  56  RERAISE 1
    An exception from offset 8 up to 46 is handled at 52.
    """
}

test "a listing points to where the trouble starts" {
  codes = python.compile_and_load("x = a or b")
  expect list(codes, 0, :not_understood(8))
    .has("     1 >>      8  STORE_NAME 2 (x)  <-- not understood")
  expect list(codes, 0, :differs(:instructions, 4))
    .has("     1         4  JUMP_IF_TRUE_OR_POP 1 (to 8)  <-- first difference")
}

test "an instruction that no module's source compiles to is marked" {
  (opcode, name) =
    each((u8(0), "CACHE"), (70, "PRINT_EXPR"), (38, "JUMP_BACKWARD_QUICK"), (250, "<250>"))
  negate: [u8] = [101, 0, 11, 0]
  codes = python.load_checked(Python.compile("x = -a").replace(negate, [101, 0, opcode, 0]))
  [marked] = list(codes, 0, :unsupported).filter(line => line.ends_with("  <-- unsupported"))
    else panic("one row should be marked")
  expect marked.contains(" 4  {name}")
}

test "a listing keeps a docstring that has a lone surrogate" {
  codes =
    python.compile_and_load("def f():\n 'Drops \\ud800 from a name.'\n match a:\n  case []: pass")
  expect list(codes, 1, :unsupported)[2] == "Docstring: Drops \u{fffd}\u{fffd}\u{fffd} from a name."
}
