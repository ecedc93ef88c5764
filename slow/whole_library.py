#!/usr/bin/env python3
"""Audits all of Python's own library, and prints README.md's figures. Set PROGRAM to the built program."""
import os
import sys
from collections import Counter
from concurrent.futures import ProcessPoolExecutor
from pathlib import Path

sys.path.insert(0, str(Path(__file__).parent.parent / "test"))
from audit import audit, kind

ROOT = Path(os.__file__).parent
LEFT_OUT = {"test", "tests", "idle_test", "site-packages"}


def verdicts(path):
    return [(kind(code), verdict) for code, verdict in audit(path.read_bytes(), path.name)]


if __name__ == "__main__":
    paths = [path for path in ROOT.rglob("*.py") if not LEFT_OUT & set(path.relative_to(ROOT).parts)]
    with ProcessPoolExecutor() as pool:
        counts = Counter(each for found in pool.map(verdicts, paths) for each in found)
    for (noun, verdict), count in sorted(counts.items()):
        print(f"{count:6} {noun} {verdict}")

    # These many were listed before `try`, `with` and `async for` were rebuilt.
    assert counts["function", "NOT RECOVERED"] <= 2441 * 0.03
    assert counts["module", "NOT RECOVERED"] <= 107 * 0.03
