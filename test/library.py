#!/usr/bin/env python3
"""Rebuilds modules of Python's own library, and audits the output."""
import collections
import os
from pathlib import Path

from audit import audit, family, kind

MODULES = """_pydecimal argparse ast calendar colorsys dataclasses difflib enum fractions heapq inspect
    ipaddress pathlib random statistics tarfile textwrap typing asyncio/tasks asyncio/locks traceback""".split()

counts = collections.Counter()
for index, module in enumerate(MODULES):
    source = (Path(os.__file__).parent / f"{module}.py").read_bytes()
    for code, verdict in audit(source, module, optimize=index % 3):
        if kind(code) == "function" and not any(each.co_exceptiontable for each in family(code)):
            counts[verdict] += 1

print(dict(counts))
assert counts["VERIFIED"] > 1000 and counts["NOT RECOVERED"] * 100 < counts["VERIFIED"], counts
