"""How the scripts make compiled files and run the built program. Importing it skips a script that has no Python 3.11."""
import importlib.util
import marshal
import os
import subprocess
import sys
import tempfile
from pathlib import Path

if sys.version_info[:2] != (3, 11):
    Path(os.environ["SKIP_FILE"]).write_text("python3 isn't Python 3.11")
    sys.exit()

HEADER = importlib.util.MAGIC_NUMBER + bytes(12)


def case(check):
    """Runs a function as soon as it's defined, so that a failure's traceback names what was being checked."""
    check()


def python(folder, *args):
    return subprocess.run([sys.executable, "-E", *args], cwd=folder, capture_output=True, text=True)


def folder_with(name, contents):
    """Returns a new folder that holds one file."""
    folder = Path(tempfile.mkdtemp(dir="."))
    (folder / name).write_bytes(contents)
    return folder


def compiled(source, *options):
    """Returns the file that a python3 with these options writes. The source may nest as deeply as it likes."""
    folder = folder_with("lost.py", source.encode())
    script = "import sys, py_compile; sys.setrecursionlimit(9000); py_compile.compile('lost.py', 'lost.pyc', doraise=True)"
    result = python(folder, *options, "-c", script)
    assert result.returncode == 0, result.stderr
    return (folder / "lost.pyc").read_bytes()


def dumped(module):
    """Returns a compiled file that holds this code object."""
    return HEADER + marshal.dumps(module)


def run(*args, timeout=300, **options):
    return subprocess.run([os.environ["PROGRAM"], *args], capture_output=True, timeout=timeout, **options)


def rebuild(contents, **options):
    """Runs the program on a compiled file, which is then removed."""
    with tempfile.NamedTemporaryFile(dir=".", suffix=".pyc") as file:
        file.write(contents)
        file.flush()
        return run(file.name, **options)


def printed(contents, exit_code):
    result = rebuild(contents, text=True)
    assert result.returncode == exit_code, result.stdout + result.stderr
    return result.stdout


def saved(contents):
    """Saves a module with --into, and returns the exit code, the folder that lost.py is in, and its text."""
    top = folder_with("lost.pyc", contents)
    result = run("--into", "out", "lost.pyc", cwd=top)
    assert result.returncode in (0, 1), result
    return result.returncode, top / "out", (top / "out/lost.py").read_text()
