#!/usr/bin/env python3
"""What's verified can be imported by a plain python3, however deeply it nests."""
import os
import subprocess
import sys
import tempfile
from pathlib import Path

if sys.version_info[:2] != (3, 11):
    Path(os.environ["SKIP_FILE"]).write_text("python3 isn't Python 3.11")
    sys.exit()


def python(folder, *args):
    return subprocess.run([sys.executable, "-E", "-B", *args], cwd=folder, capture_output=True, text=True)


def with_source(source):
    folder = Path(tempfile.mkdtemp(dir="."))
    (folder / "lost.py").write_text(source)
    return folder


def rebuild(source, *options):
    """Returns the exit code, the rebuilt text and the folder that it's in. The original may be as deep as it likes."""
    top = with_source(source)
    script = "import sys, py_compile; sys.setrecursionlimit(9000); py_compile.compile('lost.py', 'lost.pyc', doraise=True)"
    python(top, *options, "-c", script).check_returncode()
    run = subprocess.run([os.environ["PROGRAM"], "--into", "out", "lost.pyc"], cwd=top, capture_output=True)
    assert run.returncode in (0, 1), run
    return run.returncode, (top / "out/lost.py").read_text(), top / "out"


# Without columns, these read as one chain of `elif`.
for count in (2900, 3000):
    returns = "".join(f"    if a == {n}: return\n" for n in range(count))
    exit_code, text, out = rebuild(f"def f(a):\n{returns}", "-X", "no_debug_ranges")
    run = python(out, "-c", "import lost")
    assert run.returncode == 0, run.stderr
    if count == 2900:
        assert exit_code == 0 and python(out, "-c", "import lost; print(lost.f(1))").stdout == "None\n"
    else:
        assert exit_code == 1 and "# NOT RECOVERED: function f," in text
