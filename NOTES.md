# Notes

## Open questions
None.

## Rules that must always hold
1. A function is marked verified only if Python can compile the very text that I'm given, as it
   comes, and that gives the same instructions, names and constants, with every instruction guarded
   by the same handler as in my file. The same has to be true of every function inside it.
2. No function goes missing. Each comes out as verified source or as a listing.
3. No instruction is silently skipped. A listing shows them all, and marks the unsupported ones.
4. A file from another version of Python is refused, before any of it is loaded.
5. Nothing in a compiled file is ever run, and no file of mine is changed.
6. What wasn't recovered can't pass for working code. It's a comment, or a stub that raises
   NotImplementedError and does nothing else.
7. A saved module is exactly the text that was compiled again and compared. It's saved whole or not
   at all.
8. Saving a module with anything listed never sets Python up to overwrite my compiled file.

## Other rules
- A NOP is an instruction, so the bytecode has to be the same byte for byte. A function can be
  listed although its rebuilt source would have behaved the same.
- A listing marks and names only what's unsupported. The instructions of `try`, `with` and
  `async for` aren't, even where `except*` uses them.
- A `try` or a `with` counts as enclosing a listed class in any of its clauses, directly or through
  other classes. A listed function there only makes the module or class partly recovered.
- A `finally` body is printed once, so a definition in it has one label and is counted once. The
  compiler's own clean-up, such as clearing an `as` name, isn't printed.
- A function with a listed function inside it is listed too, since one of its constants differs.
- Inside listed code, a definition's defaults, annotations, decorators and bases are printed where
  they can be read. So is a lambda or a comprehension among them, which is also listed.
- A listed module's or class's stub raises as soon as it's reached, so the output can't be imported
  until someone rewrites that part.
- An async generator's stub ends with a `yield`, so it raises when its first item is awaited. Any
  other generator's stub raises when it's called, unless a default that it keeps has a `yield`.
- If the file binds the name NotImplementedError anywhere, its stubs write
  `__import__('builtins').NotImplementedError`. What an `import *` or another module binds isn't seen.
- A lambda or a comprehension has no label of its own, unless the code around it is listed.
- Where two spellings compile alike, either may be printed: `if a: if b:` becomes `if a and b:`, an
  `else` after a `return` is usually flattened, and `self.__x` stays mangled as `self._A__x`.
- `a.b: T = x` compiles as `a.b = x; T` does. Where the file's positions don't tell them apart, it's
  printed with the annotation, unless T is a call and that module or class also annotates a name.
- A listing gives a function's docstring on one line, with single spaces between its words.
- A line is broken inside an expression or a parameter list only where the bytecode depends on it.
  A statement is put on its keyword's line, or after a semicolon, only where it was in the lost source.
- A file that no compiler could have written may be refused whole: one with an index out of range,
  bytes hidden in an instruction's cache, a variable that's both local and free, or a constant such
  as a list. So is one with a constant that nests more than 100 deep, which can't be passed from
  Python to Stet.
- A file is refused if loading it takes more than 20 s of processor time and a minute for each MB,
  or more than 1 GB of memory and 1 GB for each MB.
- A module, class or function is listed if the search for its source takes more than 10 s of
  processor time or 1 GB of memory, or runs out of stack, as for an `or` with 40,000 operands.
  When a limit or a crash stops some work, a report of that comes first on standard error.
- An import from further down the stack than `python3 -c 'import lost'` can nest three levels less
  for each frame. If a function is only too deep together with the statements around it, the code
  around it is what's listed.
- Code with a relative import that goes up more than 255 packages is listed.
- Control characters in a comment are printed as U+FFFD.
- With `--into`, a name that begins with a dot is refused before the file is read.
- If `NAME.py` already holds just the text that would be saved, it isn't written again.
- A `__pycache__` can't be looked into if it's a plain file, or a link that leads out of the `--into`
  folder. One that's missing holds nothing.
- If the module can't be saved, there's no summary, just as when printed output is lost. Folders that
  were created for it stay.
- A run that's killed while it saves may leave a hidden file that ends in `.saving~`, which Python
  won't import.
- A compiled file can't be read through a symbolic link that's inside the `--into` folder and leads out
  of it, since the program's limits forbid that. The exit code is 2. Name the link's target instead.
