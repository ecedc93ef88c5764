#!/usr/bin/env python3
"""What's verified can be imported by a plain python3, however deeply it nests."""
import bisect
import os
import subprocess
import sys
import tempfile
from concurrent.futures import ThreadPoolExecutor
from pathlib import Path

if sys.version_info[:2] != (3, 11):
    Path(os.environ["SKIP_FILE"]).write_text("python3 isn't Python 3.11")
    sys.exit()


def python(folder, *args):
    return subprocess.run([sys.executable, "-E", "-B", *args], cwd=folder, capture_output=True, text=True)


def with_source(source):
    folder = Path(tempfile.mkdtemp(dir="."))
    (folder / "lost.py").write_text(source)
    return folder


def rebuild(source, *options):
    """Returns the exit code, the rebuilt text and the folder that it's in. The original may be as deep as it likes."""
    top = with_source(source)
    script = "import sys, py_compile; sys.setrecursionlimit(9000); py_compile.compile('lost.py', 'lost.pyc', doraise=True)"
    python(top, *options, "-c", script).check_returncode()
    run = subprocess.run([os.environ["PROGRAM"], "--into", "out", "lost.pyc"], cwd=top, capture_output=True)
    assert run.returncode in (0, 1), run
    return run.returncode, (top / "out/lost.py").read_text(), top / "out"


# Without columns, these read as one chain of `elif`.
for count in (2900, 3000):
    returns = "".join(f"    if a == {n}: return\n" for n in range(count))
    exit_code, text, out = rebuild(f"def f(a):\n{returns}", "-X", "no_debug_ranges")
    run = python(out, "-c", "import lost")
    assert run.returncode == 0, run.stderr
    if count == 2900:
        assert exit_code == 0 and python(out, "-c", "import lost; print(lost.f(1))").stdout == "None\n"
    else:
        assert exit_code == 1 and "# NOT RECOVERED: function f," in text


def chain(indent, count):
    return f"{indent}if a: g()\n" + f"{indent}elif a: g()\n" * count


# Each nests once more for each n, and is printed just as deeply as it's written.
SHAPES = {
    "a sum": lambda n: f"def f(a): return a{' + a' * n}",
    "attributes in a method": lambda n: f"class A:\n def f(a): return a{'.b' * n}",
    "calls in a lambda": lambda n: f"f = lambda a: a{'()' * n}",
    "a default": lambda n: f"a = 1\ndef f(b=a{'.real' * n}): pass",
    "a chain of elif": lambda n: f"def f(a):\n{chain(' ', n)} g()",
    "a sum at the end of a chain": lambda n: f"def f(a):\n{chain(' ', 500)} else: a{' + a' * n}\n g()",
    "a function at the end of a chain": lambda n: f"a = 0\n{chain('', 500)}else:\n def f(): a{' + a' * n}\na = 1",
}

# There are enough of these for Python to specialize the glue's code, which changes how it counts frames.
OTHERS = "def other(): pass\n" * 100


def check_edge(name, shape):
    """The deepest that Python imports is verified. One more is listed, and costs no other function."""
    fits = bisect.bisect(range(4000), False, key=lambda n: python(with_source(shape(n)), "-c", "import lost").returncode != 0) - 1
    assert 2000 < fits < 3000, (name, fits)
    for depth, expected in [(fits, 0), (fits + 1, 1)]:
        exit_code, text, out = rebuild(f"{OTHERS}{shape(depth)}")
        error = python(out, "-c", "import lost").stderr.splitlines()[-1:]
        assert error in ([], ["NotImplementedError: <module> wasn't recovered"] * expected), (name, depth, error)
        assert exit_code == expected and text.count("# VERIFIED: function other\n") == 100, (name, depth, exit_code)


with ThreadPoolExecutor(4) as pool:
    list(pool.map(check_edge, SHAPES, SHAPES.values()))

# The compiler writes a postponed annotation's number in decimal, which has a limit too.
_, _, out = rebuild(f"from __future__ import annotations\na: 0x{'f' * 5000}", "-X", "int_max_str_digits=0")
assert python(out, "-c", "import lost").stderr.endswith("NotImplementedError: <module> wasn't recovered\n")
