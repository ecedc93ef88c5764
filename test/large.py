#!/usr/bin/env python3
"""Rebuilds a module that's long in each way that generated code tends to be, and never runs it."""
import os
import py_compile
import subprocess
import sys
from pathlib import Path

if sys.version_info[:2] != (3, 11):
    Path(os.environ["SKIP_FILE"]).write_text("python3 isn't Python 3.11")
    sys.exit()

Path("large.py").write_text("\n".join([
    f"open({os.path.abspath('ran')!r}, 'w')",
    *(f"import m{n}\ndef f{n}(a): return m{n}.g(a)" for n in range(2000)),
    "def choose(a):\n if a: g()",
    *(f" elif a == {n}: g({n})" for n in range(900)),
    "def guard(a):",
    *(f" if a == {n}: return {n}" for n in range(2000)),
    "def handle(a):",
    *(f" try:\n  with a: return {n}\n except E as e: g(e)\n finally: h()" for n in range(300)),
    "total = " + " + ".join(["a"] * 2000),
    "table = {" + ", ".join(f"{n}: g({n})" for n in range(5000)) + "}",
]))
py_compile.compile("large.py", "large.pyc", doraise=True)

run = subprocess.run([os.environ["PROGRAM"], "large.pyc"], capture_output=True, text=True, check=True)
assert "Functions: 2003 verified, 0 not recovered" in run.stdout, run.stderr

subprocess.run([os.environ["PROGRAM"], "--into", "out", "large.pyc"], capture_output=True, check=True)
assert Path("out/large.py").read_text() == run.stdout
assert not os.path.exists("ran")
