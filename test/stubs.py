#!/usr/bin/env python3
"""Imports and calls stubs, which may only raise NotImplementedError."""
import itertools
import textwrap
from concurrent.futures import ThreadPoolExecutor

from audit import audit
from harness import case, compiled, python, saved


def with_stubs(source):
    """Returns the folder that the rebuilt module is in, and its text."""
    source = textwrap.dedent(source)
    audit(source)
    exit_code, out, text = saved(compiled(source))
    assert exit_code == 1, text
    return out, text


def expect_raises(folder, statement):
    """The last line has to raise the built-in error, and nothing may be printed."""
    *setup, last = statement.split("\n")
    script = "\n".join([*setup, f"try: {last}", "except NotImplementedError: pass", "else: exit('nothing was raised')"])
    run = python(folder, "-c", script)
    assert (run.returncode, run.stdout, run.stderr) == (0, "", ""), (statement, run.stdout, run.stderr)


@case
def the_stub_of_a_module_raises_before_its_imports_and_decorators():
    for windows in ["", 'if sys.platform == "win32":\n                import winreg']:
        out, text = with_stubs(f"""
            import atexit, os, sys
            {windows}
            if __name__ == "__main__":
                @atexit.register
                def tidy():
                    os.remove("orders.db")
                match sys.argv:
                    case [_, x]:
                        print(x)
        """)
        (out / "orders.db").touch()
        expect_raises(out, "import lost")
        assert (out / "orders.db").exists(), "importing the stub deleted orders.db"
        assert "# VERIFIED: function tidy\n" in text and "\n@atexit.register\ndef tidy():\n" in text
        assert ("\nimport winreg\n" in text) == bool(windows)


@case
def the_stub_of_a_function_raises_before_the_defaults_that_it_keeps():
    out, text = with_stubs("""
        class Order:
            @property
            def total(self):
                prices = {"tax": 2}
                def add(n, get=prices.get):
                    return n + get("tax") * len(prices)
                match [10]:
                    case [n]:
                        return add(n)
        def h(a):
            limit = 3
            def g(n=limit):
                return n
            match a:
                case [x]:
                    return g()
    """)
    expect_raises(out, "import lost\ngetattr(lost.Order(), 'total', 0)")
    expect_raises(out, "import lost\nlost.h([1])")
    assert "# VERIFIED: function Order.total.<locals>.add\n" in text and "def add(n, get=prices.get):" in text
    assert "# VERIFIED: function h.<locals>.g\n" in text and "def g(n=limit):" in text


@case
def the_stub_of_a_class_raises_before_its_decorators():
    out, text = with_stubs("""
        class A:
            a = []
            if a:
                @print
                def g(self):
                    return 1
            match a:
                case [x]:
                    pass
    """)
    expect_raises(out, "import lost")
    assert all(label in text for label in ["PARTLY RECOVERED: module", "NOT RECOVERED: class A,", "VERIFIED: function A.g\n"])


@case
def the_stub_of_an_async_function_raises_when_it_is_awaited():
    out, text = with_stubs("""
        async def f(a):
            @a.route
            def g(): pass
            match a:
                case [x]: pass
    """)
    expect_raises(out, "import asyncio, lost\ncall = lost.f(1)\nasyncio.run(call)")


# Each kind of body, and how its callers would run it.
BODIES = [
    ("{}", "import lost"),
    ("class A:\n{}", "import lost"),
    ("def f():\n{}", "import lost\nlost.f()"),
    ("def f():\n yield\n{}", "import lost\nlist(lost.f())"),
    ("async def f():\n{}", "import asyncio, lost\ncall = lost.f()\nasyncio.run(call)"),
    ("async def f():\n yield\n{}", "import lost\nanext(lost.f()).send(None)"),
]

# All that a stub may keep. Each would print something, or raise another error, if it ran.
KEPT = [
    "import this\nfrom no_such_module import a",
    "@print\ndef g(): pass",
    "a = 1\ndef g(b=a.real): return a",
    "async def g(*, b=print()): pass",
    "def g(b: print()) -> print(): pass",
    "class B(print(), metaclass=print): pass",
    "class B: print()",
    "class B:\n @print\n def g(): pass\n match a:\n  case []: pass",
    "def NotImplementedError(message): print()",
]

MATCH = "match a:\n case []: pass"
CASES = [
    (body.format(textwrap.indent(f"{kept}\n{MATCH}", "" if body == "{}" else " ")), use)
    for (body, use), kept in itertools.product(BODIES, KEPT)
]

# Each way for the code around a stub to give the error's name another meaning.
CASES += [
    (f"{head}\n{textwrap.indent(MATCH, '  ')}", f"import lost\n{use}")
    for head, use in [
        ("def f(NotImplementedError=print):", "lost.f()"),
        ("class NotImplementedError(Exception): pass\ndef f():", "lost.f()"),
        ("from builtins import print as NotImplementedError\nclass A:\n def f():", "lost.A.f()"),
        ("def g():\n global NotImplementedError\n NotImplementedError = print\ng()\ndef f():", "lost.f()"),
    ]
]


def check(source, use):
    try:
        expect_raises(with_stubs(source)[0], use)
    except AssertionError as error:
        return f"{source}\n{error}\n"


@case
def every_kind_of_stub_only_raises_whatever_it_keeps():
    with ThreadPoolExecutor(4) as pool:
        failures = list(filter(None, pool.map(check, *zip(*CASES))))
    assert not failures, f"{len(failures)} of {len(CASES)} stubs did something else:\n" + "\n".join(failures)
