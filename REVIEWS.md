# Reviews

## 2027-01-09, at 7f30d97
**No bug was found.** Some gaps could hurt a user, and they're listed below for the owner to decide.

### What was tried
- 6,519 files from Python's own tests and from installed packages, with 151,719 functions, compiled
  plainly, with `-O` or with `-OO`. test/audit.py found no wrong label, listing, summary or exit code.
- 339 standard modules, compiled by 3.11.2 or without column numbers. `--into` saved the printed
  bytes every time. Files from 2.7, 3.6 to 3.10, 3.12 and 3.13 were refused by name.
- About 62,000 generated functions. Half were audited, and half were compared with the build from
  before `try` was added, as were those 339 modules. Nothing that it verified is listed now.
- About 90 odd sources: text that looks like a label, control characters, signed zeros, mangled
  names, the same definition twice and deep nesting. About 5,900 damaged files, with no panic.
- 17 large modules, such as a table of 50,000 rows or a 10 MB constant. None took over 20 s.
- `--into` with links, pipes, long and non-UTF-8 names, closed output, a file cut short, the
  program's own folder, and files named like Python's own modules in the current folder. In 60 races
  of two different modules for one name, one was saved whole, and the other got exit code 3.

### For the owner to decide, worst first
The first four use this function, which is listed because of its `match`:

    def f(a):
        match a:
            case [x]:
                return x

1. **Putting a module back in its place can cost you its only compiled file.** Say that only
   `shop/__pycache__/cart.cpython-311.pyc` survives. Run
   `rebuild --into shop shop/__pycache__/cart.cpython-311.pyc`, and then `python3 -c 'import shop.cart'`.
   Python overwrites the compiled file with the compiled stub, so all that's left of `f` is its
   listing. Rebuilding that file again gives exit code 0, and "VERIFIED: function f" above the stub.
   It's Python that changes the file, but this is the use that the ticket describes, and nothing
   warns of it. Should the program refuse or warn, or README.md say to copy the compiled files first?
2. **A saved stub hides a compiled module that worked.** With only lost.pyc in the folder,
   `import lost; lost.f([4])` gives 4. After `rebuild --into . lost.pyc`, Python prefers lost.py, and
   that call raises NotImplementedError. Nothing is lost, and the exit code was 1. Is that enough warning?
3. **A handler can swallow a function's stub on import.** README.md warns of this, and an earlier
   ticket allows it. Follow `f` with `try: LIMIT = f([10])` and `except Exception: LIMIT = 0`. The
   output imports without complaint, and LIMIT is 0 where it was 10. It's the same with `f` defined
   inside that `try`. The module is labeled PARTLY RECOVERED, and nothing marks the call.
4. **A listed module may raise ImportError before it reaches its NotImplementedError.** Its stub keeps
   imports without their conditions. Take a module with `if sys.platform == "win32": import winreg`,
   and the same `match` at its top level. On Linux, its output raises ModuleNotFoundError, so an
   importer's `except ImportError` would take it for an optional module that isn't installed.
5. **With `-OO`, a module with a docstring and a `from __future__` import is listed.** An example is
   `"Doc."`, `from __future__ import annotations` and `LIMIT = 10`, on three lines. The reason given
   is a SyntaxError, and the output can't be imported. That hit 92 of 1,630 real files compiled with
   `-OO`. The stripped docstring leaves a NOP, so this follows from the strict reading of NOPs, but
   README.md doesn't name the shape, and its figures are for files compiled without `-O`.
6. **`--into` fails on two kinds of path that otherwise work.** Nothing is lost or created, but the
   message speaks of package.stet, which a user of the built program can't change.
   - With `old` a link to `../old`, `--into . old/__pycache__/m.cpython-311.pyc` gives exit code 2
     and "access is denied", though the file is read without the option. NOTES.md has this one.
   - `--into x/../y lost.pyc` gives exit code 3 and "access is denied" if `x` doesn't exist, where
     `mkdir -p` would succeed.

## 2027-01-09, at 1b31da9
**Two bugs were found,** and there are three more gaps for the owner to decide.

### What was tried
The review above checked the labels. This one ran the output, and looked at what gets listed and why.
- Importing and calling stubs that keep decorators, defaults and classes.
- 13,224 files from installed packages and from the libraries of 2.7 and 3.13, all compiled by 3.11.
  None was refused or caused a panic, and 159 had something listed. The build from before `try` was
  added listed all of that too.
- About 72,000 nests of up to four statements, 28,000 conditions in their places, and 150 idioms.
- Over 30 kinds of statement, each repeated up to 2,000 times, and 28 kinds of large module at two
  sizes. The slowest, a class of 20,000 methods, took 26 s. Seventeen kinds of chain or nest, most of
  them close to the deepest that Python compiles, with the output then compiled by a plain `python3`.
- A dozen settings such as PYTHONOPTIMIZE and PYTHONHOME, an empty environment, running through a
  link, and about 25 ways to spell the option and its folder. Nothing was wrong.

### Bugs, worst first
1. **A function's stub can raise some other error, which Python may swallow.** Compile this as lost.pyc:

       class Order:
           @property
           def total(self):
               prices = {"tax": 2}
               def add(n, get=prices.get):
                   return n + get("tax") * len(prices)
               match [10]:
                   case [n]:
                       return add(n)

   With the compiled file, `getattr(lost.Order(), "total", 0)` is 12. With the rebuilt module it should
   raise NotImplementedError, since `total` is listed, and README.md promises "a stub that raises
   NotImplementedError". **It gives 0, with no error,** because the stub raises AttributeError before it
   gets to its `raise`. So listed code passes for working code, against rule 6 in NOTES.md.

   Two plainer functions, each listed for a `match`, show the wrong error:
   - A Flask factory with `app = Flask(__name__)`, and then `@app.route("/")` on a function that uses
     `app`. Its stub raises "AttributeError: 'NoneType' object has no attribute 'route'".
   - One with `limit = 3`, and then `def g(n=limit)`. Its stub raises NameError.
2. **A module can be VERIFIED, with exit code 0, though Python can't compile the text.** This takes a
   rare file:

       python3 -c "print('def f(a):'); [print(f'    if a == {n}: return') for n in range(3000)]" > lost.py
       python3 -X no_debug_ranges -m compileall -qb lost.py && rm lost.py
       rebuild --into out lost.pyc

   lost.pyc imports and works. By rule 1, out/lost.py should compile to the same code, or `f` should be
   listed. But `f` is VERIFIED, as one long chain of `elif`, and importing out/lost.py raises
   "RecursionError: maximum recursion depth exceeded during compilation". It imports with 2,900 lines,
   or if the file is compiled with column numbers.

### For the owner to decide, worst first
1. **Importing a listed module can run code that importing the lost one never ran.**

       import atexit, os, sys
       if __name__ == "__main__":
           @atexit.register
           def tidy():
               os.remove("orders.db")
           match sys.argv:
               case [_, x]:
                   print(x)

   Importing the compiled file does nothing. Importing the rebuilt module raises NotImplementedError,
   and **deletes orders.db** as Python exits. The stub's comment says that conditions are dropped, but
   README.md and NOTES.md don't say that decorators and class bodies then run. Should a stub raise first?
2. **Some ordinary code is listed, and README.md doesn't name it.** The listings are honest, and
   README.md allows for "a few other rare shapes".
   - `app.cache: dict = {}` or `a[0]: int = 1`, outside a function. One such line gets the whole module
     or class listed, so that the output can't be imported.
   - A `for` that ends with `if a:`, which holds `if b: g()` and an `else:` with a `with` in it. pip's
     distlib/database.py has this.
   - A `for` that ends with an `if` and an `else`, where the `if` holds a `try` with `return g(x)` and
     `except E: pass`. jedi and pure_eval have this.
   - A function that ends with an `if` and an `else`, where the `if` holds a `try` around a `try`
     around an `if`.
   - `if a is b is not None:`, as in networkx.
   - In a `with`, `return (p and q)` with an operand on each line, as formatters write it. pip's
     packaging/_manylinux.py has this. README.md only speaks of "a line break that left a trace".
3. **A listed lambda's parameters are shown nowhere.** Inside a listed function,
   `lambda first, second, *, reverse: first` gets a listing that names only `first`, and no stub. Whoever
   rewrites it can't tell from the output how it's called, though the compiled file says.
