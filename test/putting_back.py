#!/usr/bin/env python3
"""Puts listed modules back in their package and imports them. No compiled file may change."""
import itertools
import os
from pathlib import Path

from harness import dumped, python, run

SOURCES = [f"{head}\n match []:\n  case [x]: pass" for head in ("def f():", "class A:", "if a:")]
NAMES = ["cart", "__init__", "c[a]rt*", "café"]
LEVELS = {"": [], ".opt-1": ["-O"], ".opt-2": ["-OO"]}

# The folder that really holds the package's compiled files, and the one whose file is rebuilt.
LAYOUTS = [
    ("shop/__pycache__", "shop/__pycache__"),
    ("shop/__pycache__", "copies"),
    ("shop/linked", "shop/linked"),
    ("outside", "outside"),
]

for nth, (name, level, (cache, given)) in enumerate(itertools.product(NAMES, LEVELS, LAYOUTS)):
    top = Path(str(nth)).absolute()
    file_name = f"{name}.cpython-311{level}.pyc"
    contents = dumped(compile(SOURCES[nth % len(SOURCES)], "lost.py", "exec"))
    for folder in ("shop", cache, given):
        (top / folder).mkdir(parents=True, exist_ok=True)
    for folder in (cache, given):
        (top / folder / file_name).write_bytes(contents)
    if cache != "shop/__pycache__":
        os.symlink(os.path.relpath(cache, "shop"), top / "shop/__pycache__")

    def put_back(folder):
        result = run("--into", "shop", f"{folder}/{file_name}", cwd=top)
        imported = "shop" if name == "__init__" else f"shop.{name}"
        python(top, *LEVELS[level], "-c", f"__import__({imported!r})")
        return result

    result = put_back(given)
    assert (top / cache / file_name).read_bytes() == contents, f"{cache}/{file_name} was overwritten"
    assert result.returncode == 3 and b"shop/__pycache__" in result.stderr, result

    # The advice works, unless the program's limits keep it from looking. Python does write there then.
    if cache != "outside":
        (top / "kept").mkdir()
        os.rename(top / cache / file_name, top / "kept" / file_name)
        assert put_back("kept").returncode == 1
        assert (top / cache / file_name).read_bytes() != contents
        assert put_back("kept").returncode == 1
