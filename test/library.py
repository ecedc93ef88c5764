#!/usr/bin/env python3
"""Rebuilds modules of Python's own library, audits the output, and checks that no plain code is listed."""
import os
from pathlib import Path

from audit import audit, children, family, is_defined, kind, unsupported_offsets

MODULES = """_pydecimal argparse ast calendar colorsys dataclasses difflib enum fractions heapq inspect
    ipaddress pathlib random statistics tarfile textwrap typing asyncio/tasks asyncio/locks traceback
    asyncio/futures ctypes/__init__ pdb unittest/case mailbox cgi""".split()

# These have no unsupported instruction, and may be listed all the same.
EXCEPTIONS = {
    "textwrap dedent",  # `if 0 and margin:` leaves a NOP.
}


def is_plain(code):
    """A module or a class doesn't answer for the definitions inside it."""
    inside = [child for child in children(code) if kind(code) == "function" or not is_defined(child)]
    return not any(map(unsupported_offsets, [code, *(member for child in inside for member in family(child))]))


verified_count, listed = 0, set()
for index, module in enumerate(MODULES):
    source = (Path(os.__file__).parent / f"{module}.py").read_bytes()
    for code, verdict in audit(source, module, optimize=index % 3):
        verified_count += verdict == "VERIFIED" and kind(code) == "function"
        if verdict == "NOT RECOVERED" and kind(code) in ("module", "class", "function") and is_plain(code):
            listed.add(f"{module} {code.co_qualname}")

assert listed <= EXCEPTIONS, f"plain code is listed: {sorted(listed - EXCEPTIONS)}"
assert verified_count > 1000, verified_count
