# Lost Source Rebuilder

This command is for when a Python module's source is lost, and only its compiled `.pyc` file is
left. It rebuilds readable source from a file that Python 3.11 wrote, without running it.

Each function comes out as verified source, or as an annotated listing of what couldn't be recovered.
Verified means that the printed text was compiled again, at Python's default settings, and gave the
same instructions, names and constants, with every instruction guarded by the same handler.

## Running it
You need Stet, a C compiler, and Python 3.11 as `python3`. Build the program in this folder:

    stet release -o out/rebuild

Keep the folder out/ together, since it holds a copy of that Python. The examples below run in order,
from this folder. The first compiles a module, loses its source and rebuilds it:

    printf 'def double(n=1):\n    return 2 * n\n' > lost.py
    python3 -m compileall -qb lost.py && rm lost.py
    out/rebuild lost.pyc

That prints a module, and repeats its second line on standard error:

    # Rebuilt from a compiled Python 3.11 file.
    # Functions: 1 verified, 0 not recovered. Other code objects not recovered: 0.
    #
    # VERIFIED: module <module>

    # VERIFIED: function double
    def double(n=1):
        return 2 * n

The module, and each class and function in it, gets one of three labels.

| Label | Meaning |
|-|-|
| VERIFIED | It compiles to the same code, and so does everything inside it. |
| PARTLY RECOVERED | A module's or a class's own statements match, but something inside it is listed. |
| NOT RECOVERED | It's listed. The reason and every instruction follow as comments, and then a stub that raises NotImplementedError. |

The program exits with 0 if everything is verified, and with 1 if anything is listed. It exits with 2
if the file is unreadable, damaged, too costly to load or from another version of Python, and with 3
if the output couldn't be written.

### When something can't be recovered
A `match` statement isn't rebuilt, so this function is listed:

    printf 'def check(items):\n    match items:\n        case []: raise ValueError\n' > cart.py
    python3 -m compileall -qb cart.py && rm cart.py
    out/rebuild cart.pyc

The output ends with its listing and its stub, which you can then rewrite by hand:

    # NOT RECOVERED: function check, from line 1
    # Why: it has unsupported instructions (MATCH_SEQUENCE, GET_LEN).
    #   line    offset  instruction
    #      1         0  RESUME 0
    #      2         2  LOAD_FAST 0 (items)
    #      3         4  MATCH_SEQUENCE  <-- unsupported
    #      3         6  POP_JUMP_FORWARD_IF_FALSE 14 (to 36)
    #      3         8  GET_LEN  <-- unsupported
    #      3        10  LOAD_CONST 1 (0)
    #      3        12  COMPARE_OP 2 (==)
    #      3        18  POP_JUMP_FORWARD_IF_FALSE 8 (to 36)
    #      3        20  POP_TOP
    #      3        22  LOAD_GLOBAL 0 (ValueError)
    #      3        34  RAISE_VARARGS 1
    #      3 >>     36  POP_TOP
    #      3        38  LOAD_CONST 0 (None)
    #      3        40  RETURN_VALUE
    # Below is only a stub. It keeps imports and definitions, but not the conditions around them.
    def check(items):
        raise NotImplementedError("check wasn't recovered")

A stub raises before anything else in it runs, and an `async` function's does so when it's awaited. It
still shows the imports and definitions that you need to finish it by hand, but none of them runs,
apart from a `from __future__` import. They come after `if ['stub']: raise …`, whose test is always
true, because Python would drop them after a plain `raise`, and they couldn't be verified.

**A handler can catch a stub's error.** Code that only calls a listed function is still verified,
and an `except` or a `with` in it may swallow the NotImplementedError, so that the call seems to
have failed in an ordinary way. Rewrite the listed functions before you rely on their callers.

A listed lambda's parameters aren't shown. It has no stub, and its listing names only those that it
uses.

### Saving into a folder
**Keep a copy of the compiled files before you put any module back,** whether by `--into` or by
redirecting the output. When Python imports shop/cart.py, it overwrites
`shop/__pycache__/cart.cpython-311.pyc`, which may be the only copy of whatever was listed.

    out/rebuild --into shop cart.pyc

That saves the same text as shop/cart.py, whole or not at all, and prints nothing on standard output.
Standard error has the summary, and then `rebuild: saved shop/cart.py`.
- The module's name is the file's own name, up to its first dot, so cart.cpython-311.pyc gives cart.py
  too. A name that begins with a dot is refused, with exit code 2.
- The folder is created if it's missing, with any above it. But `--into x/../y` is denied if `x` is
  missing. Nothing is created for a file that's unreadable or refused.
- If the module can't be saved, the exit code is 3, and standard error gives the path and the reason.
- **No file is ever replaced.** If shop/cart.py is already there with other contents, it's left alone
  and the exit code is 3. Remove it first if you want the rebuilt one. If it holds the same text, it
  counts as saved, whatever `__pycache__` holds.
- **A stub isn't saved where Python would overwrite its compiled file.** If anything is listed, and
  `shop/__pycache__` holds a file named `cart.*.pyc` or can't be looked into, nothing is saved and the
  exit code is 3. Standard error names that path. Move the compiled file elsewhere first. Redirection
  has no such check.
- A saved cart.py hides a cart.pyc beside it. Python then imports the rebuilt module, stubs and all,
  in place of the compiled one.

## How much it recovers
It rebuilds expressions, assignments, calls, imports, branches, `for`, `async for` and `while` loops,
`try`, `with`, `async with`, comprehensions, functions and classes.

Of Python 3.11.7's own 734 modules, 717 come back whole. slow/whole_library.py counts them, compiled
without `-O`, and leaves out tests and installed packages.

| | In all | Listed |
|-|-:|-:|
| Functions | 16,539 | 26 |
| Classes' own statements | 2,700 | 2 |
| Modules' own statements | 734 | 0 |

### What gets listed
- `match` and `except*` are never rebuilt.
- Code is listed if dead code, a constant test or a line break left a trace in it, which accounts for
  most of those 26. Examples are `if 0:`, `if __debug__:`, `assert 0`, the `else` of a `try` whose body
  always raises, and a `nonlocal` or an `x: int` for a name that's never assigned.
- A function with both `while 1` and `while True` may be listed.
- A module or class is listed if its own `try` or `with` encloses a listed class, since it could
  swallow that stub's error on import.
- Every function in a file is listed if a definition or a parameter there has a name that source can't
  spell, as in an obfuscated or damaged one.
- Code is listed if its source would nest too deeply for Python to compile at its default settings,
  which is about 2,970 levels. In a file without column numbers, that many `if …: return` lines count.
- Code with a `try` is listed if the file's line numbers were stripped.
- A module is listed if it was compiled with `-OO`, and had both a docstring and a `from __future__`
  import.
- Outside a function, the compiled file doesn't hold all of an annotated assignment to an attribute or
  an item if it has no value, as in `a.b: int`, or is under `from __future__ import annotations`. Its
  module or class may be listed, or else the line comes back without its annotation, or as bare
  expressions.

These rarer shapes are listed too:
- A `for` ends with `if a:`, which holds `if b: g()` and an `else:` with a `with` in it.
- A `for` ends with an `if` and an `else`, where the `if` holds a `try` with `return g(x)` and
  `except E: pass`.
- A function ends with an `if` and an `else`, where the `if` holds a `try` around a `try` around an `if`.
- A test is written as `if a is b is not None:`.
- A `with` holds `return (p and q)` with an operand on each line, as formatters write it.
- Blocks nest in one of a few rare ways, such as a `finally` that ends with an `else` after a `return`,
  inside another `try`, or `try: g(); return` on one line inside a `with`.

There are a few others, among them `while True: g()` on one line, some loops that never get to the
end of their body, some `%` formats, `f(k=a, **{'j': b})`, `for x in [y]` inside a comprehension,
`*args: *T`, and a `global` that only hides an outer function's variable.

Loading the file and reading each body also have limits on time and memory, which NOTES.md gives.

## What's proved
Stet's compiler proves the rules below, except where one says that a part is only tested. The proofs
are about the Stet code, and stop where Python takes over. None of them says how much gets recovered,
or that the program can't panic.
- **Other versions are refused.** A file is loaded only if it begins with Python 3.11's header, and
  no such header is turned away. That a sound file then loads is only tested.
- **A file that's refused for its contents gets exit code 2,** and no source is printed or saved.
  For an unreadable file, or a name that begins with a dot, that's only tested.
- **Nothing is dropped on loading.** Every module, class and function that Python finds in the file
  is kept. A file is refused if its bytecode has anything but zeros outside the instructions that
  dis shows.
- **The comparison is exact.** Two pieces of code match just when they have the same bytecode,
  exception handlers, names, constants, parameter counts and flags, and marshal writes them alike,
  apart from line positions and stack size.
- **You get the very text that was compiled again.** It's all that goes to standard output. With
  `--into`, nothing goes there, and the text is saved, or found to be there already. The saved
  file's name is only tested.
- **The exit code tells you the result.** Once a file is rebuilt, it's 3 if the text couldn't be
  printed or saved. Otherwise it's 0 if all the code is verified, and 1 if not.
- **The labels and counts agree with the verdicts,** which are verified, partly recovered or listed.
- **A listing names every instruction, in order,** and marks those that were found to be
  unsupported. Finding those, and the rest of each row, are only tested.
- **Files are only read without `--into`, or when the exit code is 2.** Otherwise the program may also
  make folders and save that text as a new file. That the file is saved whole or not at all, and
  replaces nothing, is only tested.
- **A module with anything listed is only written after `__pycache__` has passed its check.** That the
  check looks in the right place, and finds the compiled file, is only tested.

Putting the labels, counts and listings into the text, each in its right place, is only tested.

## What's checked on every run
The finished text is compiled again, and it's proved that nothing is printed or saved unless:
- All the code in your file has a verdict.
- Whatever is verified matches recompiled code, and so does everything inside it.
- Whatever is partly recovered isn't a function, and its own statements match.
- The stub for a listed module, class or function can never return. It has a `raise` that no branch
  can skip and no handler guards, before any definition, and any import but `from __future__`. Which
  error it raises, and that nothing else comes before that, are only tested (test/stubs.py and
  test/audit.py).

Finding the part of the text that stands for each piece of your file is only tested, and a stub that
isn't found isn't checked.

A function's defaults, annotations and decorators, and a class's decorators and bases, belong to the
code around it. If that code is listed, they're unchecked, even under a VERIFIED label, which says so.

Two limits are enforced as the program runs: Python stays in its sandbox, and files are only written
in the folder that `--into` names.

## What's only tested
Tests try each of these on examples, and no proof covers them.
- The Python side describes code objects faithfully, tells 1 from 1.0 and True, and runs nothing.
  src/marshal.tests writes code objects by hand, and expects every part of them back.
- Each label stands above the right definition, every listed code object has its listing, the right
  instructions are marked, and the summary is right. test/audit.py checks those, and recompiles the
  output, with none of this program's code. It's run on part of Python's own library, and on samples
  of what that lacks.
- A `finally` body is printed once, and no class's stub runs on import inside a `try` or a `with` that
  encloses it. A function's stub can, if it's called there.
- A kill, a power cut, a failing disk or a second run leaves a module whole or absent, and no file,
  link or pipe with its name is replaced (src/main.tests and test/saving.py).
- Importing a module that was saved with a listing overwrites no compiled file (test/putting_back.py).
- The text is compiled under the same limits as for a plain `python3 -c 'import lost'`, to the level
  (test/deep.py).
- A name in the file can't add code to the output.
- A small file can't keep the program busy for good or fill the memory, and a function that's too
  involved is listed without costing the others (test/costly.py).
- The rebuilding itself is tried on examples, generated programs and damaged files. In those library
  modules, all code without an unsupported instruction has to be recovered, apart from one function
  that test/library.py names.

## How it works
Python loads, prints and compiles, in a sandbox with no access to your files or the network
(src/python.py). The rest is Stet, in src/, and a file goes through it in this order:
1. `header` refuses other versions, and `python` loads the code objects.
2. `decoder` turns each body's instructions into `steps`.
3. `passes` simplifies those. `chains`, `finally`, `unwinding` and `copied_ends` take out the compiler's
   copies and clean-up, and `tries` marks where each `try` begins.
4. `reader` proposes statements. Where the instructions leave a choice, it and the passes guess by
   `widths` and `constant_order`. `annotated` joins the halves of an annotated assignment.
5. `rebuild` compiles each body by itself, in its `surroundings`, and falls back on `stubs` and
   `listing` if `compare` finds a difference.
6. `report` adds the labels, and `accept` checks the finished text.
7. `main` prints that text, or for `--into`, `saving` puts it in its folder.

Code is compared both as src/python.py describes it and as marshal writes it, so that a slip in one of
those can't get wrong source verified.

To check a change, run `stet prove --thorough` and `stet test --thorough --scripts`. The Python
scripts in test/ run the built program through test/harness.py.
