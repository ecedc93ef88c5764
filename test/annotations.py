#!/usr/bin/env python3
"""An annotated assignment to an attribute or an item is verified, however little the file says of positions."""
import itertools
import marshal

from harness import HEADER, compiled, dumped, printed


def without_lines(code):
    constants = tuple(without_lines(each) if type(each) is type(code) else each for each in code.co_consts)
    return code.replace(co_linetable=b"", co_consts=constants)


def rebuilt(source, positions):
    contents = compiled(source, "-X", "no_debug_ranges") if positions == "lines" else compiled(source)
    if positions == "none":
        contents = dumped(without_lines(marshal.loads(contents[len(HEADER) :])))
    return printed(contents, exit_code=0)


LINES = ["app.cache: dict = {}", "rows[0]: int = 1", "rows[0]: 'int' = 1"]
for positions, other in itertools.product(["columns", "lines", "none"], ["", "size: int = 2; app.a = 1; print(end='')"]):
    text = rebuilt(
        f"import types\napp = types.SimpleNamespace()\n{LINES[0]}\nrows = [0]\n{other}\nclass A:\n {LINES[1]}\nclass B:\n {LINES[2]}\n {other}",
        positions,
    )
    assert all(f"{line}\n" in text for line in LINES) and ("\napp.a = 1\n" in text) == bool(other), text
    names = {}
    exec(text, names)
    assert (names["app"].cache, names["rows"]) == ({}, [1])

# Without columns, the statements after an annotated one aren't taken for another.
source = "size: int = 1\napp.cache: dict = {}\napp.name = 'x'\nprint(size)\n"
assert rebuilt(source, "lines").endswith(f"\n\n{source}")

# A formatter may put the annotation on a line of its own.
for positions, head in itertools.product(["columns", "lines"], ["for a in b", "with a"]):
    text = rebuilt(f"{head}:\n a.b: (\n  T | None\n ) = None", positions)
    assert text.endswith("\n    a.b: T | None = None\n"), text
