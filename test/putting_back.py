#!/usr/bin/env python3
"""Puts listed modules back in their package and imports them. No compiled file may change."""
import importlib.util
import itertools
import marshal
import os
import subprocess
import sys
from pathlib import Path

if sys.version_info[:2] != (3, 11):
    Path(os.environ["SKIP_FILE"]).write_text("python3 isn't Python 3.11")
    sys.exit()

SOURCES = [f"{head}\n match []:\n  case [x]: pass" for head in ("def f():", "class A:", "if a:")]
NAMES = ["cart", "__init__", "c[a]rt*", "café"]
LEVELS = {"": [], ".opt-1": ["-O"], ".opt-2": ["-OO"]}

# The folder that really holds the package's compiled files, and the one whose file is rebuilt.
LAYOUTS = [
    ("shop/__pycache__", "shop/__pycache__"),
    ("shop/__pycache__", "copies"),
    ("shop/linked", "shop/linked"),
    ("outside", "outside"),
]

for nth, (name, level, (cache, given)) in enumerate(itertools.product(NAMES, LEVELS, LAYOUTS)):
    top = Path(str(nth)).absolute()
    file_name = f"{name}.cpython-311{level}.pyc"
    module = compile(SOURCES[nth % len(SOURCES)], "lost.py", "exec")
    contents = importlib.util.MAGIC_NUMBER + bytes(12) + marshal.dumps(module)
    for folder in ("shop", cache, given):
        (top / folder).mkdir(parents=True, exist_ok=True)
    for folder in (cache, given):
        (top / folder / file_name).write_bytes(contents)
    if cache != "shop/__pycache__":
        os.symlink(os.path.relpath(cache, "shop"), top / "shop/__pycache__")

    def put_back(folder):
        command = [os.environ["PROGRAM"], "--into", "shop", f"{folder}/{file_name}"]
        run = subprocess.run(command, cwd=top, capture_output=True)
        imported = "shop" if name == "__init__" else f"shop.{name}"
        subprocess.run([sys.executable, "-E", *LEVELS[level], "-c", f"__import__({imported!r})"], cwd=top, capture_output=True)
        return run

    run = put_back(given)
    assert (top / cache / file_name).read_bytes() == contents, f"{cache}/{file_name} was overwritten"
    assert run.returncode == 3 and b"shop/__pycache__" in run.stderr, run

    # The advice works, unless the program's limits keep it from looking. Python does write there then.
    if cache != "outside":
        (top / "kept").mkdir()
        os.rename(top / cache / file_name, top / "kept" / file_name)
        assert put_back("kept").returncode == 1
        assert (top / cache / file_name).read_bytes() != contents
        assert put_back("kept").returncode == 1
