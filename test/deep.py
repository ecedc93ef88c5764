#!/usr/bin/env python3
"""What's verified can be imported by a plain python3, however deeply it nests."""
import bisect
from concurrent.futures import ThreadPoolExecutor

from harness import compiled, folder_with, python, saved


def imported(folder, then=""):
    return python(folder, "-B", "-c", f"import lost; {then}")


# Without columns, these read as one chain of `elif`.
for count in (2900, 3000):
    returns = "".join(f"    if a == {n}: return\n" for n in range(count))
    exit_code, out, text = saved(compiled(f"def f(a):\n{returns}", "-X", "no_debug_ranges"))
    run = imported(out)
    assert run.returncode == 0, run.stderr
    if count == 2900:
        assert exit_code == 0 and imported(out, "print(lost.f(1))").stdout == "None\n"
    else:
        assert exit_code == 1 and "# NOT RECOVERED: function f," in text


def chain(indent, count):
    return f"{indent}if a: g()\n" + f"{indent}elif a: g()\n" * count


# Each nests once more for each n, and is printed just as deeply as it's written.
SHAPES = {
    "a sum": lambda n: f"def f(a): return a{' + a' * n}",
    "attributes in a method": lambda n: f"class A:\n def f(a): return a{'.b' * n}",
    "calls in a lambda": lambda n: f"f = lambda a: a{'()' * n}",
    "a default": lambda n: f"a = 1\ndef f(b=a{'.real' * n}): pass",
    "a chain of elif": lambda n: f"def f(a):\n{chain(' ', n)} g()",
    "a sum at the end of a chain": lambda n: f"def f(a):\n{chain(' ', 500)} else: a{' + a' * n}\n g()",
    "a function at the end of a chain": lambda n: f"a = 0\n{chain('', 500)}else:\n def f(): a{' + a' * n}\na = 1",
}

# There are enough of these for Python to specialize the glue's code, which changes how it counts frames.
OTHERS = "def other(): pass\n" * 100


def check_edge(name, shape):
    """The deepest that Python imports is verified. One more is listed, and costs no other function."""
    fits = bisect.bisect(range(4000), False, key=lambda n: imported(folder_with("lost.py", shape(n).encode())).returncode != 0) - 1
    assert 2000 < fits < 3000, (name, fits)
    for depth, expected in [(fits, 0), (fits + 1, 1)]:
        exit_code, out, text = saved(compiled(f"{OTHERS}{shape(depth)}"))
        error = imported(out).stderr.splitlines()[-1:]
        assert error in ([], ["NotImplementedError: <module> wasn't recovered"] * expected), (name, depth, error)
        assert exit_code == expected and text.count("# VERIFIED: function other\n") == 100, (name, depth, exit_code)


with ThreadPoolExecutor(4) as pool:
    list(pool.map(check_edge, SHAPES, SHAPES.values()))

# The compiler writes a postponed annotation's number in decimal, which has a limit too.
_, out, _ = saved(compiled(f"from __future__ import annotations\na: 0x{'f' * 5000}", "-X", "int_max_str_digits=0"))
assert imported(out).stderr.endswith("NotImplementedError: <module> wasn't recovered\n")
