# Notes

## Open questions
- **Is a NOP an instruction or a line position?** Python 3.11 keeps some NOPs, and shortens some
  jumps, depending on where the source's lines broke. We take the strict reading: the bytecode has
  to be the same byte for byte. So a function can be listed although its rebuilt source would have
  behaved the same.
- **Should `try`, `with`, `match` and `async for` be rebuilt?** SPEC.md doesn't name them, so a
  function that has one is listed.

## Rules that must always hold
1. A function is marked verified only if the very text that I'm given compiles to the same
   instructions, names and constants, and so does every function inside it.
2. No function goes missing. Each comes out as verified source or as a listing.
3. No instruction is silently skipped. A listing shows them all, and marks the unsupported ones.
4. A file from another version of Python is refused, before any of it is loaded.
5. Nothing in a compiled file is ever run, and no file of mine is changed.
6. What wasn't recovered can't pass for working code: it's a comment, or it raises an error.
