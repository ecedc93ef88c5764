# Lost Source Rebuilder

Rebuilds readable source from a `.pyc` file that Python 3.11 wrote, without running it. Each
function comes out as verified source, or as an annotated listing of what couldn't be recovered.
Verified means that the printed text was compiled again, and gave the same instructions, names and
constants.

It rebuilds expressions, assignments, calls, imports, branches, `for` and `while` loops,
comprehensions, functions and classes. A function that has `try`, `with`, `match` or `async for` is
listed. So is the odd one whose dead code or line breaks left a trace in its instructions.

## Running it
Build it with `stet release -o out/rebuild`, which needs a C compiler, and Python 3.11 as `python3`.
Keep the folder out/ together, since it holds a copy of that Python.

    printf 'def double(n=1):\n    return 2 * n\n' > lost.py
    python3 -m compileall -qb lost.py && rm lost.py
    out/rebuild lost.pyc

That prints a module, and repeats its second line on standard error:

    # Rebuilt from a compiled Python 3.11 file.
    # Functions: 1 verified, 0 not recovered. Other code objects not recovered: 0.
    #
    # VERIFIED: module <module>

    # VERIFIED: function double
    def double(n=1):
        return 2 * n

| Label | Meaning |
|-|-|
| VERIFIED | It compiles to the same code, and so does everything inside it. |
| PARTLY RECOVERED | A module's or a class's own statements match, but something inside it is listed. |
| NOT RECOVERED | The reason and every instruction follow as comments, and then a stub that raises NotImplementedError. |

It exits with 0 if everything is verified, 1 if anything is listed, 2 if the file is unreadable,
damaged or from another version of Python, and 3 if the output couldn't be written.

## How it works
Python loads, prints and compiles, in a sandbox with no access to your files or the network
(src/python.py). The rest is Stet. `steps` and `reader` propose statements, `rebuild` tries each
function by itself and falls back on `stubs` and `listing`, and `accept` checks the finished text.

## What's proved
- A file is loaded only if it begins with Python 3.11's header, and every whole header with that
  version's number is let through.
- The comparison finds no difference exactly when the bytecode, exception table, names, constants,
  parameter counts and flags are all the same.
- The text that's printed is the very text that was recompiled. Every code object in the file has a
  status, and it's "verified" only if the code object, and all inside it, equal recompiled ones.
  That holds because it's checked on every run. Nothing is proved about how much gets recovered.
- The Stet code only reads files.

## What's only tested
- The Python side: that it describes code objects faithfully, tells 1 from 1.0 and True, and runs
  nothing. Its sandbox is enforced at run time.
- That each label shows the right status above the right definition, and that a listing has every
  instruction and marks the unsupported ones. test/library.py checks the labels and the listed
  instructions on part of Python's own library, with none of this program's code.
- That stubs raise, and that a name in the file can't add code to the output.
- The rebuilding itself, on examples, generated programs and damaged bytecode.
