#!/usr/bin/env python3
"""Imports and calls stubs, which may only raise NotImplementedError."""
import os
import py_compile
import subprocess
import sys
import tempfile
from pathlib import Path

from audit import audit


def saved(source):
    """Returns the folder that the rebuilt module is in, and its text."""
    audit(source)
    top = Path(tempfile.mkdtemp(dir="."))
    (top / "lost.py").write_text(source)
    py_compile.compile(top / "lost.py", top / "lost.pyc", doraise=True)
    run = subprocess.run([os.environ["PROGRAM"], "--into", "out", "lost.pyc"], cwd=top, capture_output=True)
    assert run.returncode == 1, run
    return top / "out", (top / "out/lost.py").read_text()


def expect_raises(folder, statement):
    """The last line has to raise the built-in error, and nothing may be printed."""
    *setup, last = statement.split("\n")
    script = "\n".join([*setup, f"try: {last}", "except NotImplementedError: pass", "else: exit('nothing was raised')"])
    run = subprocess.run([sys.executable, "-c", script], cwd=folder, capture_output=True, text=True)
    assert (run.returncode, run.stdout, run.stderr) == (0, "", ""), (statement, run.stdout, run.stderr)


for windows in ["", 'if sys.platform == "win32":\n    import winreg\n']:
    out, text = saved(f"""
import atexit, os, sys
{windows}if __name__ == "__main__":
    @atexit.register
    def tidy():
        os.remove("orders.db")
    match sys.argv:
        case [_, x]:
            print(x)
""")
    (out / "orders.db").touch()
    expect_raises(out, "import lost")
    assert (out / "orders.db").exists(), "importing the stub deleted orders.db"
    assert "# VERIFIED: function tidy\n" in text and "\n@atexit.register\ndef tidy():\n" in text
    assert ("\nimport winreg\n" in text) == bool(windows)

out, text = saved("""
class Order:
    @property
    def total(self):
        prices = {"tax": 2}
        def add(n, get=prices.get):
            return n + get("tax") * len(prices)
        match [10]:
            case [n]:
                return add(n)
def h(a):
    limit = 3
    def g(n=limit):
        return n
    match a:
        case [x]:
            return g()
""")
expect_raises(out, "import lost\ngetattr(lost.Order(), 'total', 0)")
expect_raises(out, "import lost\nlost.h([1])")
assert "# VERIFIED: function Order.total.<locals>.add\n" in text and "def add(n, get=prices.get):" in text
assert "# VERIFIED: function h.<locals>.g\n" in text and "def g(n=limit):" in text

out, text = saved("""
class A:
    a = []
    if a:
        @print
        def g(self):
            return 1
    match a:
        case [x]:
            pass
""")
expect_raises(out, "import lost")
assert all(label in text for label in ["PARTLY RECOVERED: module", "NOT RECOVERED: class A,", "VERIFIED: function A.g\n"])

out, text = saved("""
async def f(a):
    @a.route
    def g(): pass
    match a:
        case [x]: pass
""")
expect_raises(out, "import asyncio, lost\ncall = lost.f(1)\nasyncio.run(call)")
