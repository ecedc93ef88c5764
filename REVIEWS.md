# Reviews

## 2027-01-09, at 7f30d97
**No bug was found.** Some gaps could hurt a user, and they're listed below for the owner to decide.

### What was tried
- 6,519 files from Python's own tests and from installed packages, with 151,719 functions, compiled
  plainly, with `-O` or with `-OO`. test/audit.py found no wrong label, listing, summary or exit code.
- 339 standard modules, compiled by 3.11.2 or without column numbers. `--into` saved the printed
  bytes every time. Files from 2.7, 3.6 to 3.10, 3.12 and 3.13 were refused by name.
- About 62,000 generated functions. Half were audited, and half were compared with the build from
  before `try` was added, as were those 339 modules. Nothing that it verified is listed now.
- About 90 odd sources: text that looks like a label, control characters, signed zeros, mangled
  names, the same definition twice and deep nesting. About 5,900 damaged files, with no panic.
- 17 large modules, such as a table of 50,000 rows or a 10 MB constant. None took over 20 s.
- `--into` with links, pipes, long and non-UTF-8 names, closed output, a file cut short, the
  program's own folder, and files named like Python's own modules in the current folder. In 60 races
  of two different modules for one name, one was saved whole, and the other got exit code 3.

### For the owner to decide, worst first
The first four use this function, which is listed because of its `match`:

    def f(a):
        match a:
            case [x]:
                return x

1. **Putting a module back in its place can cost you its only compiled file.** Say that only
   `shop/__pycache__/cart.cpython-311.pyc` survives. Run
   `rebuild --into shop shop/__pycache__/cart.cpython-311.pyc`, and then `python3 -c 'import shop.cart'`.
   Python overwrites the compiled file with the compiled stub, so all that's left of `f` is its
   listing. Rebuilding that file again gives exit code 0, and "VERIFIED: function f" above the stub.
   It's Python that changes the file, but this is the use that the ticket describes, and nothing
   warns of it. Should the program refuse or warn, or README.md say to copy the compiled files first?
2. **A saved stub hides a compiled module that worked.** With only lost.pyc in the folder,
   `import lost; lost.f([4])` gives 4. After `rebuild --into . lost.pyc`, Python prefers lost.py, and
   that call raises NotImplementedError. Nothing is lost, and the exit code was 1. Is that enough warning?
3. **A handler can swallow a function's stub on import.** README.md warns of this, and an earlier
   ticket allows it. Follow `f` with `try: LIMIT = f([10])` and `except Exception: LIMIT = 0`. The
   output imports without complaint, and LIMIT is 0 where it was 10. It's the same with `f` defined
   inside that `try`. The module is labeled PARTLY RECOVERED, and nothing marks the call.
4. **A listed module may raise ImportError before it reaches its NotImplementedError.** Its stub keeps
   imports without their conditions. Take a module with `if sys.platform == "win32": import winreg`,
   and the same `match` at its top level. On Linux, its output raises ModuleNotFoundError, so an
   importer's `except ImportError` would take it for an optional module that isn't installed.
5. **With `-OO`, a module with a docstring and a `from __future__` import is listed.** An example is
   `"Doc."`, `from __future__ import annotations` and `LIMIT = 10`, on three lines. The reason given
   is a SyntaxError, and the output can't be imported. That hit 92 of 1,630 real files compiled with
   `-OO`. The stripped docstring leaves a NOP, so this follows from the strict reading of NOPs, but
   README.md doesn't name the shape, and its figures are for files compiled without `-O`.
6. **`--into` fails on two kinds of path that otherwise work.** Nothing is lost or created, but the
   message speaks of package.stet, which a user of the built program can't change.
   - With `old` a link to `../old`, `--into . old/__pycache__/m.cpython-311.pyc` gives exit code 2
     and "access is denied", though the file is read without the option. NOTES.md has this one.
   - `--into x/../y lost.pyc` gives exit code 3 and "access is denied" if `x` doesn't exist, where
     `mkdir -p` would succeed.
