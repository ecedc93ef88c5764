#!/usr/bin/env python3
"""Rebuilds a module that's long in each way that generated code tends to be, and never runs it."""
import os

from harness import compiled, printed, saved

contents = compiled("\n".join([
    f"open({os.path.abspath('ran')!r}, 'w')",
    *(f"import m{n}\ndef f{n}(a): return m{n}.g(a)" for n in range(2000)),
    "def choose(a):\n if a: g()",
    *(f" elif a == {n}: g({n})" for n in range(900)),
    "def guard(a):",
    *(f" if a == {n}: return {n}" for n in range(2000)),
    "def handle(a):",
    *(f" try:\n  with a: return {n}\n except E as e: g(e)\n finally: h()" for n in range(300)),
    "total = " + " + ".join(["a"] * 2000),
    "table = {" + ", ".join(f"{n}: g({n})" for n in range(5000)) + "}",
]))

text = printed(contents, exit_code=0)
assert "Functions: 2003 verified, 0 not recovered" in text, text[:200]

exit_code, _, saved_text = saved(contents)
assert exit_code == 0 and saved_text == text
assert not os.path.exists("ran")
