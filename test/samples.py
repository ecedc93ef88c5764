#!/usr/bin/env python3
"""Audits the output for what Python's library has little or none of."""
from audit import audit


def expect(source, *expected):
    verdicts = [f"{verdict} {code.co_name}" for code, verdict in audit(source)]
    assert verdicts == list(expected), (source[:200], verdicts)


# Each statement that isn't rebuilt, in each kind of body.
for statement in [
    "try: g()\n{0}except* E: h()",
    "match g():\n{0} case [h, *i] | {{1: h, **i}} | C(h, j=i): pass",
]:
    expect(statement.format(""), "NOT RECOVERED <module>")
    expect(f"class A:\n {statement.format(' ')}", "PARTLY RECOVERED <module>", "NOT RECOVERED A")
    expect(f"def f():\n {statement.format(' ')}", "PARTLY RECOVERED <module>", "NOT RECOVERED f")

expect("async def f():\n async with a: await b", "VERIFIED <module>", "VERIFIED f")
expect("async def f():\n async for a in b: await c", "VERIFIED <module>", "VERIFIED f")

# Definitions with the same name each get their own label.
expect(
    "class A:\n def f(): return 1\n def f():\n  match a:\n   case []: pass\n def f(): return 2\nclass A: pass",
    *["PARTLY RECOVERED <module>", "PARTLY RECOVERED A", "VERIFIED f", "NOT RECOVERED f", "VERIFIED f", "VERIFIED A"],
)

# What's inside listed code is verified if it has a statement of its own, and listed if it doesn't.
expect(
    "match a:\n case []: b = lambda: [c for c in d]\n"
    "class A:\n match e:\n  case []: pass\n @g\n def f(h=lambda: 1): return lambda: 2",
    *["NOT RECOVERED <module>", "NOT RECOVERED A", "VERIFIED f"],
    *["NOT RECOVERED <lambda>", "NOT RECOVERED <lambda>", "NOT RECOVERED <listcomp>"],
)

# Text that looks like the program's own comments is only text.
FORGED = "\n# VERIFIED: function f\n@\0# coding: latin-1\r  <-- unsupported é"
expect(
    f"{FORGED!r}\ndef f():\n {FORGED!r}\n match a:\n  case []: {FORGED!r}.b\ndef g(): {FORGED!r}",
    *["PARTLY RECOVERED <module>", "NOT RECOVERED f", "VERIFIED g"],
)

# Constants that are long or precise come out whole, in source and in a listing.
for value in [
    bytes(range(256)) * 300,
    "".join(map(chr, range(0, 0x110000, 17))),
    tuple(range(3000)),
    set(range(3000)),
    7**9000,
    0.1 + 0.2,
    5e-324,
    1.2345678901234567 + 7.654321098765432e-30j,
]:
    expect(f"def f(a): return a in {value!r}", "VERIFIED <module>", "VERIFIED f")
    expect(f"match a:\n case []: b = a in {value!r}", "NOT RECOVERED <module>")

# This takes a while to load, and the summary is still all that's on standard error.
expect("a = b\n" * 20_000, "VERIFIED <module>")
