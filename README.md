# Lost Source Rebuilder

Rebuilds readable source from a `.pyc` file that Python 3.11 wrote, without running it. Each
function comes out as verified source, or as an annotated listing of what couldn't be recovered.
Verified means that the printed text was compiled again, at Python's default settings, and gave the
same instructions, names and constants, with every instruction guarded by the same handler.

It rebuilds expressions, assignments, calls, imports, branches, `for`, `async for` and `while` loops,
`try`, `with`, `async with`, comprehensions, functions and classes.

**A handler can catch a stub's error.** Code that only calls a listed function is still verified,
and an `except` or a `with` in it may swallow the NotImplementedError, so that the call seems to
have failed in an ordinary way. Rewrite the listed functions before you rely on their callers.

## How much it recovers
These are Python 3.11.7's own 734 modules, without tests or installed packages, as
slow/whole_library.py counts them.

| | In all | Listed before `try`, `with` and `async for` were rebuilt | Listed now |
|-|-:|-:|-:|
| Functions | 16,539 | 2,441 | 26 |
| Classes' own statements | 2,700 | 2 | 2 |
| Modules' own statements | 734 | 107 | 0 |

So 98.9% of those functions and all of those modules came back. 717 files are whole, where 346 were.

These shapes are still listed:
- `match` and `except*`.
- Dead code, a constant test or a line break that left a trace, which is most of the 26. Examples
  are `if 0:`, `if __debug__:`, `assert 0`, the `else` of a `try` whose body always raises, and a
  `nonlocal` or an `x: int` for a name that's never assigned.
- A module or class whose own `try` or `with` encloses a listed class, since it could swallow that
  stub's error on import.
- Every function in a file where a definition or a parameter has a name that source can't spell, as
  in an obfuscated or damaged one.
- Code whose source would nest too deeply for Python to compile at its default settings, which is
  about 2,970 levels. In a file without column numbers, that many `if …: return` lines count.
- A `try` in a file whose line numbers were stripped.
- An annotated assignment to an attribute or an item, outside a function, where the compiled file
  doesn't hold the whole line: one with no value, as in `a.b: int`, or one under
  `from __future__ import annotations`. Its module or class may be listed, or else the line comes back
  without its annotation, or as bare expressions.
- A module that was compiled with `-OO`, and had both a docstring and a `from __future__` import. The
  figures above are for files compiled without `-O`.
- A `for` that ends with `if a:`, which holds `if b: g()` and an `else:` with a `with` in it.
- A `for` that ends with an `if` and an `else`, where the `if` holds a `try` with `return g(x)` and
  `except E: pass`.
- A function that ends with an `if` and an `else`, where the `if` holds a `try` around a `try` around
  an `if`.
- `if a is b is not None:`.
- In a `with`, `return (p and q)` with an operand on each line, as formatters write it.
- A few rare nests, such as a `finally` that ends with an `else` after a `return`, inside another
  `try`, or `try: g(); return` on one line inside a `with`.
- A few other rare shapes, among them `while True: g()` on one line, some loops that never get to
  the end of their body, some `%` formats, `f(k=a, **{'j': b})`, `for x in [y]` inside a
  comprehension, `*args: *T`, and a `global` that only hides an outer function's variable.

## Running it
Build it with `stet release -o out/rebuild`, which needs a C compiler, and Python 3.11 as `python3`.
Keep the folder out/ together, since it holds a copy of that Python.

    printf 'def double(n=1):\n    return 2 * n\n' > lost.py
    python3 -m compileall -qb lost.py && rm lost.py
    out/rebuild lost.pyc

That prints a module, and repeats its second line on standard error:

    # Rebuilt from a compiled Python 3.11 file.
    # Functions: 1 verified, 0 not recovered. Other code objects not recovered: 0.
    #
    # VERIFIED: module <module>

    # VERIFIED: function double
    def double(n=1):
        return 2 * n

| Label | Meaning |
|-|-|
| VERIFIED | It compiles to the same code, and so does everything inside it. |
| PARTLY RECOVERED | A module's or a class's own statements match, but something inside it is listed. |
| NOT RECOVERED | The reason and every instruction follow as comments, and then a stub that raises NotImplementedError. |

A stub raises before anything else in it runs, and an `async` function's does so when it's awaited. It
still shows the imports and definitions that you need to finish it by hand, but none of them runs,
apart from a `from __future__` import. They come after `if ['stub']: raise …`, whose test is always
true, because Python would drop them after a plain `raise`, and they couldn't be verified.

It exits with 0 if everything is verified, 1 if anything is listed, 2 if the file is unreadable,
damaged, too costly to load or from another version of Python, and 3 if the output couldn't be
written.

### Saving into a folder
**Keep a copy of the compiled files before you put any module back,** whether by `--into` or by
redirecting the output. When Python imports shop/cart.py, it overwrites
`shop/__pycache__/cart.cpython-311.pyc`, which may be the only copy of whatever was listed.

    out/rebuild --into shop kept/cart.cpython-311.pyc

That saves the same text as shop/cart.py, whole or not at all, and prints nothing on standard output.
Standard error has the summary, and then `rebuild: saved shop/cart.py`.
- The module's name is the file's own name, up to its first dot. A name that begins with a dot is
  refused, with exit code 2.
- The folder is created if it's missing, with any above it. Nothing is created for a file that's
  unreadable or refused.
- If the module can't be saved, the exit code is 3, and standard error gives the path and the reason.
- **No file is ever replaced.** If shop/cart.py is already there with other contents, it's left alone
  and the exit code is 3. Remove it first if you want the rebuilt one. If it holds the same text, it
  counts as saved, whatever `__pycache__` holds.
- **A stub isn't saved where Python would overwrite its compiled file.** If anything is listed, and
  `shop/__pycache__` holds a file named `cart.*.pyc` or can't be looked into, nothing is saved and the
  exit code is 3. Standard error names that path. Move the compiled file elsewhere first. Redirection
  has no such check.
- A saved lost.py hides a lost.pyc beside it. Python then imports the rebuilt module, stubs and all,
  in place of the compiled one.

## How it works
Python loads, prints and compiles, in a sandbox with no access to your files or the network
(src/python.py). The rest is Stet. `steps` and `reader` propose statements, `rebuild` tries each
function by itself and falls back on `stubs` and `listing`, and `accept` checks the finished text.
For `--into`, `saving` puts that text in its folder.
Before the steps are read, `finally` and `unwinding` take out the compiler's copies and clean-up, and
`tries` marks where each `try` begins.
Loading the file and reading each body have limits on time and memory, which NOTES.md gives.
Code is compared both as the glue describes it and as marshal writes it, so that a slip in one of
those can't get wrong source verified.

## What's proved
The proofs are about the Stet code, and stop where Python takes over. None of them says how much
gets recovered, or that the program can't panic.
- **Other versions are refused.** A file is loaded only if it begins with Python 3.11's header, and
  no such header is turned away. That a sound file then loads is only tested.
- **A file that's refused for its contents gets exit code 2,** and no source is printed or saved.
  The same for an unreadable file, or a name that begins with a dot, is only tested.
- **Nothing is dropped on loading.** Every module, class and function that Python finds in the file
  is kept. A file is refused if its bytecode has anything but zeros outside the instructions that
  dis shows.
- **The comparison is exact.** Two pieces of code match just when they have the same bytecode,
  exception handlers, names, constants, parameter counts and flags, and marshal writes them alike,
  apart from line positions and stack size.
- **You get the very text that was compiled again.** It's all that goes to standard output. With
  `--into`, nothing goes there, and the text is saved, or found to be there already. The saved
  file's name is only tested.
- **The exit code tells you the result.** Once a file is rebuilt, it's 3 if the text couldn't be
  printed or saved. Otherwise it's 0 if all the code is verified, and 1 if not.
- **The labels and counts agree with the verdicts,** which are verified, partly recovered or listed.
- **A listing names every instruction, in order,** and marks those that were found to be
  unsupported. Finding those, and the rest of each row, are only tested.
- **Files are only read without `--into`, or when the exit code is 2.** Otherwise the program may also
  make folders and save that text as a new file. That the file is saved whole or not at all, and
  replaces nothing, is only tested.
- **A module with anything listed is only written after `__pycache__` has passed its check.** That the
  check looks in the right place, and finds the compiled file, is only tested.

Putting the labels, counts and listings into the text, each in its right place, is only tested.

## What's checked on every run
The finished text is compiled again, and it's proved that nothing is printed or saved unless:
- All the code in your file has a verdict.
- Whatever is verified matches recompiled code, and so does everything inside it.
- Whatever is partly recovered isn't a function, and its own statements match.
- The stub for a listed module, class or function can never return. It has a `raise` that no branch
  can skip and no handler guards, before any definition, and any import but `from __future__`. Which
  error it raises, and that nothing else comes before that, are only tested (test/stubs.py and
  test/audit.py).

Finding the part of the text that stands for each piece of your file is only tested, and a stub that
isn't found isn't checked.

A function's defaults, annotations and decorators, and a class's decorators and bases, belong to the
code around it. If that code is listed, they're unchecked, even under a VERIFIED label, which says so.

Two limits are enforced as the program runs: Python stays in its sandbox, and files are only written
in the folder that `--into` names.

## What's only tested
- The Python side: that it describes code objects faithfully, tells 1 from 1.0 and True, and runs
  nothing. src/marshal.tests writes code objects by hand, and expects every part of them back.
- That each label stands above the right definition, that every listed code object has its listing,
  that the right instructions are marked, and that the summary is right. test/audit.py checks those,
  and recompiles the output, with none of this program's code. It's run on part of Python's own
  library, and on samples of what that lacks.
- That a `finally` body is printed once, and that no class's stub runs on import inside a `try` or a
  `with` that encloses it. A function's stub can, if it's called there.
- That a kill, a power cut, a failing disk or a second run leaves a module whole or absent, and that
  no file, link or pipe with its name is replaced (src/main.tests and test/saving.py).
- That importing a module which was saved with a listing overwrites no compiled file
  (test/putting_back.py).
- That the text is compiled under the same limits as for a plain `python3 -c 'import lost'`, to the
  level (test/deep.py).
- That a name in the file can't add code to the output.
- That a small file can't keep the program busy for good or fill the memory, and that a function
  which is too involved is listed without costing the others (test/costly.py).
- The rebuilding itself, on examples, generated programs and damaged files. In those library
  modules, all code without an unsupported instruction has to be recovered, apart from one function
  that test/library.py names.
