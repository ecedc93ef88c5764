#!/usr/bin/env python3
"""An annotated assignment to an attribute or an item is verified, however little the file says of positions."""
import itertools
import os
import subprocess
import sys
from pathlib import Path

if sys.version_info[:2] != (3, 11):
    Path(os.environ["SKIP_FILE"]).write_text("python3 isn't Python 3.11")
    sys.exit()

STRIP_LINES = """
import marshal, pathlib
def bare(code):
    return code.replace(co_linetable=b'', co_consts=tuple(bare(c) if type(c) is type(code) else c for c in code.co_consts))
file = pathlib.Path('lost.pyc')
file.write_bytes(file.read_bytes()[:16] + marshal.dumps(bare(marshal.loads(file.read_bytes()[16:]))))
"""


def rebuilt(source, positions):
    Path("lost.py").write_text(source)
    options = ["-X", "no_debug_ranges"] if positions == "lines" else []
    subprocess.run([sys.executable, *options, "-m", "compileall", "-qbf", "lost.py"], check=True)
    if positions == "none":
        subprocess.run([sys.executable, "-c", STRIP_LINES], check=True)
    run = subprocess.run([os.environ["PROGRAM"], "lost.pyc"], capture_output=True, text=True)
    assert run.returncode == 0, (source, positions, run.stdout)
    return run.stdout


LINES = ["app.cache: dict = {}", "rows[0]: int = 1", "rows[0]: 'int' = 1"]
for positions, other in itertools.product(["columns", "lines", "none"], ["", "size: int = 2; app.a = 1; print(end='')"]):
    text = rebuilt(
        f"import types\napp = types.SimpleNamespace()\n{LINES[0]}\nrows = [0]\n{other}\nclass A:\n {LINES[1]}\nclass B:\n {LINES[2]}\n {other}",
        positions,
    )
    assert all(f"{line}\n" in text for line in LINES) and ("\napp.a = 1\n" in text) == bool(other), text
    names = {}
    exec(text, names)
    assert (names["app"].cache, names["rows"]) == ({}, [1])

# Without columns, the statements after an annotated one aren't taken for another.
source = "size: int = 1\napp.cache: dict = {}\napp.name = 'x'\nprint(size)\n"
assert rebuilt(source, "lines").endswith(f"\n\n{source}")

# A formatter may put the annotation on a line of its own.
for positions, head in itertools.product(["columns", "lines"], ["for a in b", "with a"]):
    text = rebuilt(f"{head}:\n a.b: (\n  T | None\n ) = None", positions)
    assert text.endswith("\n    a.b: T | None = None\n"), text
