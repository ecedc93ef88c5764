// Where the source of a whole module, class or function differs from what its steps spell out.
part of reader

// Turns the statements that were read into the body as it was written.
fn Reader.completed(self, take statements: List<Statement>) -> List<Statement> {
  code = @code()
  if code.kind() is :class { remove_class_preamble(edit statements) }
  if @has_unreached_yield() { add_unreached_yield(edit statements) }
  docstring = take_docstring(code, edit statements)

  // Nothing but a docstring may come before `from __future__ import`.
  futures = statements.count(each => each is :import_from(some("__future__"), _, 0))
  rest = statements.split_off(futures)
  docstring + statements + scopes.declarations(@codes, @id) + rest
}

// The compiler starts every class with these.
fn remove_class_preamble(edit statements: List<Statement>) {
  if statements is [:assign([:name("__module__")], _), :assign([:name("__qualname__")], _), ..] {
    statements.remove_range(0, 2)
  }
}

// A `yield` that's never reached has no instructions, but still makes the function a generator.
fn Reader.has_unreached_yield(self) -> Bool {
  is_generator = @code().has(:generator) or @code().has(:async_generator)
  is_generator and not @steps.any(step => step.op is :compute(:suspend(:give | :delegate)))
}

fn add_unreached_yield(edit statements: List<Statement>) {
  if statements.last() is not some(:return_value(_) | :raise(_, _)) {
    statements.push(:return_value(none))
  }

  statements.push(:evaluate(:suspend(:give, none)))
}

// Returns the docstring's statement, if there is one. A function has it as its first constant. A
// module or a class assigns it to `__doc__`, and that assignment is removed.
fn take_docstring(code: Code, edit statements: List<Statement>) -> List<Statement> {
  if code.kind() is :function {
    some(:string(text)) = code.constants.first() else return []
    return [:evaluate(:constant(:string(text)))]
  }

  [:assign([:name("__doc__")], :constant(:string(text))), ..] = statements else return []
  docstring = Statement.evaluate(:constant(:string(text)))
  _ = statements.remove(0)
  [docstring]
}
