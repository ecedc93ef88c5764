#!/usr/bin/env python3
"""Rebuilds modules of Python's own library, and checks the output with none of the program's code."""
import collections
import dis
import os
import py_compile
import re
import subprocess
import sys
import types
from pathlib import Path

if sys.version_info[:2] != (3, 11):
    Path(os.environ["SKIP_FILE"]).write_text("python3 isn't Python 3.11")
    sys.exit()

MODULES = """_pydecimal argparse ast calendar colorsys dataclasses difflib enum fractions heapq inspect
    ipaddress pathlib random statistics tarfile textwrap typing asyncio/tasks""".split()
LABEL = re.compile(r" *# (VERIFIED|PARTLY RECOVERED|NOT RECOVERED): (\w+) ([^ ,]+?)(?:,.*|\. .*)?")
ROW = re.compile(r" *# +(?:\d+ )? *(?:>>)? +(\d+)  (\w+)")


def family(code):
    yield code
    for constant in code.co_consts:
        if isinstance(constant, types.CodeType):
            yield from family(constant)


def essence(value):
    """All of a constant, or of a code object apart from its positions."""
    if isinstance(value, types.CodeType):
        fields = """code exceptiontable consts names varnames cellvars freevars qualname flags argcount
            posonlyargcount kwonlyargcount""".split()
        return [essence(getattr(value, f"co_{field}")) for field in fields]
    if isinstance(value, tuple):
        return [essence(item) for item in value]
    return sorted(map(repr, value)) if isinstance(value, frozenset) else repr(value)


def labels(output):
    """Yields each label's words, the rows below it, and the line of the statement that follows."""
    lines = output.split("\n")
    for index, line in enumerate(lines):
        if label := LABEL.fullmatch(line):
            end = index + 1
            while lines[end].lstrip().startswith("#") and not LABEL.fullmatch(lines[end]):
                end += 1
            rows = [(int(row[1]), row[2]) for row in map(ROW.match, lines[index:end]) if row]
            yield *label.groups(), rows, end + 1


def check(path, optimize, counts):
    py_compile.compile(path, "lost.pyc", doraise=True, optimize=optimize)
    run = subprocess.run([os.environ["PROGRAM"], "lost.pyc"], capture_output=True, encoding="utf-8")
    assert run.returncode == ("# NOT RECOVERED" in run.stdout), (path, run.stderr)

    unclaimed = list(family(compile(path.read_bytes(), "lost", "exec", optimize=optimize)))
    rebuilt = list(family(compile(run.stdout, "rebuilt", "exec")))[1:]
    for verdict, kind, name, rows, line in labels(run.stdout):
        candidates = [code for code in unclaimed if code.co_qualname == name]
        if verdict == "VERIFIED" and kind != "module":
            twin = next(code for code in rebuilt if (code.co_firstlineno, code.co_qualname) == (line, name))
            candidates = [code for code in candidates if essence(code) == essence(twin)]
        elif verdict == "NOT RECOVERED":
            candidates = [code for code in candidates if rows == [(i.offset, i.opname) for i in dis.get_instructions(code)]]
        assert candidates, f"{path}: the output is wrong about {name}"

        code = candidates[0]
        unclaimed = [other for other in unclaimed if other is not code]
        if kind == "function" and not any(each.co_exceptiontable for each in family(code)):
            counts[verdict] += 1

    # A lambda or a comprehension has no label if it's part of a statement that was recovered.
    assert all(code.co_name.startswith("<") for code in unclaimed), f"{path}: missing {unclaimed}"


counts = collections.Counter()
for index, module in enumerate(MODULES):
    check(Path(os.__file__).parent / f"{module}.py", index % 3, counts)

print(dict(counts))
assert counts["VERIFIED"] > 1000 and counts["NOT RECOVERED"] * 100 < counts["VERIFIED"], counts
