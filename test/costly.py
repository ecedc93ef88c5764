#!/usr/bin/env python3
"""A small file can't keep the program busy, or fill the memory."""
import dis
import marshal
import struct
from concurrent.futures import ThreadPoolExecutor
from itertools import pairwise

from harness import HEADER, dumped, printed, rebuild


def with_constant(marshaled):
    """Building one of these constants, or putting it in a code object, would keep this script busy too."""
    return marshal.dumps(compile("x = 1", "lost.py", "exec"), 2).replace(b"i\1\0\0\0", marshaled, 1)


def doubled_tuple(depth):
    """Each tuple holds the next, and then a reference to it."""
    return b"\xa9\2" * depth + b"\xa9\0" + b"".join(b"r" + struct.pack("<i", depth - n) for n in range(depth))


def doubled_function(depth):
    code = compile("def f(): pass", "lost.py", "exec").co_consts[0]
    for _ in range(depth):
        code = code.replace(co_consts=(None, code, code))
    return marshal.dumps(compile("", "lost.py", "exec").replace(co_consts=(None, code)))


def repeated(statement, count, **parts):
    module = compile(f"{statement}\n" * count, "lost.py", "exec")
    return marshal.dumps(module.replace(co_linetable=b"", **parts))


def expect_refused(name, marshaled):
    result = rebuild(HEADER + marshaled, text=True)
    assert (result.returncode, result.stdout) == (2, ""), (name, result.stderr)
    assert "is refused: it can't be loaded" in result.stderr, (name, result.stderr)


def beside_another(function):
    """Returns a module that has this function, and a plain one."""
    module = compile("def f(a): pass\ndef g(): pass", "lost.py", "exec")
    return marshal.dumps(module.replace(co_consts=(function, *module.co_consts[1:])))


def function_of(body):
    return compile(f"def f(a): {body}", "lost.py", "exec").co_consts[0]


def with_repeated(body, opname, count):
    """Repeats an instruction more often than the compiler would."""
    function = function_of(body)
    this, after = next(pair for pair in pairwise(dis.get_instructions(function)) if pair[0].opname == opname)
    code = function.co_code
    longer = code[: this.offset] + code[this.offset : after.offset] * count + code[after.offset :]
    return function.replace(co_code=longer, co_linetable=b"")


def doubled_lambda(depth):
    """Each lambda has one inside it, and makes that twice."""
    function = function_of("return (lambda: 1), (lambda: 2)")
    bytecode = function.co_code.replace(b"d\2", b"d\1")
    code = function.co_consts[1]
    for name in ["<lambda>"] * depth + ["f"]:
        code = function.replace(co_name=name, co_qualname=name, co_code=bytecode, co_consts=(None, code))
    return code


def expect_listed(name, function):
    result = rebuild(HEADER + beside_another(function), text=True)
    assert result.returncode == 1, (name, result.stderr)
    assert "# NOT RECOVERED: function f," in result.stdout and "# VERIFIED: function g\n" in result.stdout, name


# Each is a way for a few bytes to stand for far more.
REFUSED = {
    "tuples that keep marshal busy": with_constant(doubled_tuple(60)),
    "tuples that are quick to load and slow to describe": with_constant(doubled_tuple(26)),
    "sets that marshal sorts again at each level": with_constant(b">\1\0\0\0" * 60 + b"N"),
    "functions that each hold the next one twice": doubled_function(60),
    "a long constant that many instructions load": repeated("x = 1", 40_000, co_consts=("a" * 200_000, None)),
    "a long name that many instructions use": repeated("x = 1", 40_000, co_names=("a" * 200_000,)),
}

LISTED = {
    "an expression with very many operands": function_of("return " + " or ".join(["a"] * 100_000)),
    "one that is slow to read": function_of("return " + " or ".join(["a"] * 40_000)),
    "a target that nests deeply": with_repeated("(a,) = a", "UNPACK_SEQUENCE", 200_000),
    "a value that nests deeply": with_repeated("return -a", "UNARY_NEGATIVE", 600_000),
    "returns that could each have an else": function_of("\n 'About.'" + "\n if a: return" * 10_000 + "\n return\n dead"),
    "lambdas that each make the next one twice": doubled_lambda(40),
}

with ThreadPoolExecutor(4) as pool:
    list(pool.map(expect_refused, REFUSED, REFUSED.values()))
    list(pool.map(expect_listed, LISTED, LISTED.values()))

# The compiler shares these rows too, and that's no reason to refuse them.
printed(dumped(compile(f"x = {((0,) * 1000,) * 300}", "lost.py", "exec")), exit_code=0)
