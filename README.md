# Lost Source Rebuilder

Rebuilds readable source from a `.pyc` file that Python 3.11 wrote, without running it. Each
function comes out as verified source, or as an annotated listing of what couldn't be recovered.
Verified means that the printed text was compiled again, and gave the same instructions, names and
constants, with every instruction guarded by the same handler.

It rebuilds expressions, assignments, calls, imports, branches, `for`, `async for` and `while` loops,
`try`, `with`, `async with`, comprehensions, functions and classes.

**A handler can catch a stub's error.** Code that only calls a listed function is still verified,
and an `except` or a `with` in it may swallow the NotImplementedError, so that the call seems to
have failed in an ordinary way. Rewrite the listed functions before you rely on their callers.

## How much it recovers
These are Python 3.11.7's own 734 modules, without tests or installed packages, as
slow/whole_library.py counts them.

| | In all | Listed before `try`, `with` and `async for` were rebuilt | Listed now |
|-|-:|-:|-:|
| Functions | 16,539 | 2,441 | 26 |
| Classes' own statements | 2,700 | 2 | 2 |
| Modules' own statements | 734 | 107 | 0 |

So 98.9% of those functions and all of those modules came back. 717 files are whole, where 346 were.

These shapes are still listed:
- `match` and `except*`.
- Dead code, a constant test or a line break that left a trace, which is most of the 26. Examples
  are `if 0:`, `if __debug__:`, `assert 0`, the `else` of a `try` whose body always raises, and a
  `nonlocal` or an `x: int` for a name that's never assigned.
- A module or class whose own `try` or `with` encloses a listed class, since it could swallow that
  stub's error on import.
- Every function in a file where a definition or a parameter has a name that source can't spell, as
  in an obfuscated or damaged one.
- A `try` in a file whose line numbers were stripped.
- A few rare nests, such as a `finally` that ends with an `else` after a `return`, inside another
  `try`, or `try: g(); return` on one line inside a `with`.
- A few other rare shapes, among them `while True: g()` on one line, some loops that never get to
  the end of their body, some `%` formats, `f(k=a, **{'j': b})`, `for x in [y]` inside a
  comprehension, `*args: *T`, and a `global` that only hides an outer function's variable.

## Running it
Build it with `stet release -o out/rebuild`, which needs a C compiler, and Python 3.11 as `python3`.
Keep the folder out/ together, since it holds a copy of that Python.

    printf 'def double(n=1):\n    return 2 * n\n' > lost.py
    python3 -m compileall -qb lost.py && rm lost.py
    out/rebuild lost.pyc

That prints a module, and repeats its second line on standard error:

    # Rebuilt from a compiled Python 3.11 file.
    # Functions: 1 verified, 0 not recovered. Other code objects not recovered: 0.
    #
    # VERIFIED: module <module>

    # VERIFIED: function double
    def double(n=1):
        return 2 * n

| Label | Meaning |
|-|-|
| VERIFIED | It compiles to the same code, and so does everything inside it. |
| PARTLY RECOVERED | A module's or a class's own statements match, but something inside it is listed. |
| NOT RECOVERED | The reason and every instruction follow as comments, and then a stub that raises NotImplementedError. |

It exits with 0 if everything is verified, 1 if anything is listed, 2 if the file is unreadable,
damaged, too costly to load or from another version of Python, and 3 if the output couldn't be
written.

### Saving into a folder

    out/rebuild --into shop __pycache__/cart.cpython-311.pyc

That saves the same text as shop/cart.py, whole or not at all, and prints nothing on standard output.
Standard error has the summary, and then `rebuild: saved shop/cart.py`.
- The module's name is the file's own name, up to its first dot. A name that begins with a dot is
  refused, with exit code 2.
- The folder is created if it's missing, with any above it. Nothing is created for a file that's
  unreadable or refused.
- If the module can't be saved, the exit code is 3, and standard error gives the path and the reason.
- **No file is ever replaced.** If shop/cart.py is already there with other contents, it's left alone
  and the exit code is 3. Remove it first if you want the rebuilt one.

## How it works
Python loads, prints and compiles, in a sandbox with no access to your files or the network
(src/python.py). The rest is Stet. `steps` and `reader` propose statements, `rebuild` tries each
function by itself and falls back on `stubs` and `listing`, and `accept` checks the finished text.
For `--into`, `saving` puts that text in its folder.
Before the steps are read, `finally` and `unwinding` take out the compiler's copies and clean-up, and
`tries` marks where each `try` begins.
Loading the file and reading each body have limits on time and memory, which NOTES.md gives.
Code is compared both as the glue describes it and as marshal writes it, so that a slip in one of
those can't get wrong source verified.

## What's proved
The proofs are about the Stet code, and stop where Python takes over. None of them says how much
gets recovered, or that the program can't panic.
- A file is loaded only if it begins with Python 3.11's header, and every whole header with that
  version's number is let through. Nothing else is given to marshal, except what Python has just
  compiled. A file that's refused gets exit code 2, and no source. Every file that's loaded is
  rebuilt. Which files Python manages to load is only tested.
- Every code object that Python reports is kept, and a file is refused if any byte of its bytecode,
  other than a zero, lies outside the instructions that dis lists.
- The comparison finds no difference exactly when the bytecode, exception table, names, constants,
  parameter counts and flags are all the same, and so is marshal's own form of the code object
  without its positions.
- Unless the output is lost, which gives exit code 3, all that's printed is the very text that was
  recompiled. With `--into`, nothing is printed, and that very text is saved, or found to be there
  already. The exit code is then 0 if every code object is verified, and 1 if not. The saved file's
  name is only tested.
- A label begins with the words for its status, and the counts for the summary are those of the
  statuses. Putting them in the text is only tested.
- A listing has a row for each instruction, in order, which names it, and marks it if it was found
  to be unsupported. Finding those is only tested.
- Without `--into`, or when the exit code is 2, the Stet code only reads files. Otherwise it may also
  make folders, sync, and call Stet's `io.save_new`, with no text but the one that was recompiled.
  That this call saves a whole file or none, and replaces nothing, is only tested.

## What's checked on every run
It's proved that no source is printed unless these hold of the recompiled text:
- Every code object in the file has a status. It's "verified" only if the code object, and all inside
  it, equal recompiled ones, and "partly recovered" only if it isn't a function and equals one itself.
- What stands in for a listed module, class or function has no instruction that returns.

Finding the recompiled code object that stands for each original is only tested. Python's sandbox is
enforced at run time, and so is the limit that files are only written in the folder that `--into` names.

## What's only tested
- The Python side: that it describes code objects faithfully, tells 1 from 1.0 and True, and runs
  nothing. src/marshal.tests writes code objects by hand, and expects every part of them back.
- That each label stands above the right definition, that every listed code object has its listing,
  that the right instructions are marked, and that the summary is right. test/audit.py checks those,
  and recompiles the output, with none of this program's code. It's run on part of Python's own
  library, and on samples of what that lacks.
- That a `finally` body is printed once, and that no stub runs on import inside a `try` or a `with`
  that encloses it.
- That a kill, a power cut, a failing disk or a second run leaves a module whole or absent, and that
  no file, link or pipe with its name is replaced (src/main.tests and test/saving.py).
- That a name in the file can't add code to the output.
- That a small file can't keep the program busy for good or fill the memory, and that a function
  which is too involved is listed without costing the others (test/costly.py).
- The rebuilding itself, on examples, generated programs and damaged files. In those library
  modules, all code without an unsupported instruction has to be recovered, apart from one function
  that test/library.py names.
