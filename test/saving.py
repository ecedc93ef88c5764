#!/usr/bin/env python3
"""Saves modules on a real disk, where the program's limits, links and pipes come into it."""
import functools
import os
import resource
import signal
from pathlib import Path

import harness
from harness import compiled

rebuild = functools.partial(harness.run, timeout=60)


def expect_saved(folder):
    run = rebuild("--into", folder, "lost.pyc")
    assert (run.returncode, run.stdout) == (0, b""), run
    assert run.stderr == printed.stderr + f"rebuild: saved {folder}/lost.py\n".encode(), run
    assert Path(folder, "lost.py").read_bytes() == printed.stdout


def expect_not_saved(folder, reason, **options):
    run = rebuild("--into", folder, "lost.pyc", **options)
    assert (run.returncode, run.stdout) == (3, b""), run
    assert folder in run.stderr.decode() and reason in run.stderr.decode(), run
    assert b"rebuild: saved" not in run.stderr, run


Path("mine.py").write_text(f"def double(n=1):\n    return 2 * n\ntext = '{'é' * 2_000_000}'\n", "utf-8")
mine = Path("mine.py").read_bytes()
Path("lost.pyc").write_bytes(compiled(mine.decode()))
printed = rebuild("lost.pyc", check=True)

for folder in ["out", "new/shop", os.path.abspath("far/away"), "."]:
    expect_saved(folder)
assert os.listdir("out") == ["lost.py"]

os.symlink("far", "linked")
expect_saved("linked")

# A module that's already there isn't written again.
os.chmod("out/lost.py", 0o444)
before = os.stat("out/lost.py")
expect_saved("out")
after = os.stat("out/lost.py")
assert (before.st_ino, before.st_mtime_ns) == (after.st_ino, after.st_mtime_ns)

expect_not_saved("/dev/null/out", "it isn't a folder")

# Nothing else that has the module's name is replaced, or written through.
for folder, make in {
    "link": lambda path: os.symlink("../mine.py", path),
    "broken_link": lambda path: os.symlink("nothing.py", path),
    "hard_link": lambda path: os.link("mine.py", path),
    "pipe": os.mkfifo,
    "folder": os.mkdir,
}.items():
    os.mkdir(folder)
    make(f"{folder}/lost.py")
    inode = os.lstat(f"{folder}/lost.py").st_ino
    expect_not_saved(folder, "it already exists")
    assert os.listdir(folder) == ["lost.py"] and os.lstat(f"{folder}/lost.py").st_ino == inode
    assert Path("mine.py").read_bytes() == mine


def limit_file_size():
    signal.signal(signal.SIGXFSZ, signal.SIG_IGN)
    resource.setrlimit(resource.RLIMIT_FSIZE, (2_000_000, 2_000_000))


# The write fails about halfway. A much lower limit would keep the program from starting Python.
expect_not_saved("short", "too large", preexec_fn=limit_file_size)
assert os.listdir("short") == []

assert rebuild("--into", "never/made", "mine.py").returncode == 2
assert not os.path.exists("never")

# A name in __pycache__ that isn't UTF-8 neither keeps a stub from being saved, nor hides its compiled file.
Path("cart.pyc").write_bytes(compiled("match a:\n case []: pass"))
for folder, name, exit_code in [(b"odd", b"\xff.cpython-311.pyc", 1), (b"odder", b"cart.\xff.pyc", 3)]:
    os.makedirs(folder + b"/__pycache__")
    open(folder + b"/__pycache__/" + name, "x").close()
    assert rebuild("--into", folder, "cart.pyc").returncode == exit_code
