// What stands in for a body that wasn't recovered. A stub raises an error at once. Below that, it
// keeps the definitions inside it, with the surroundings that they need to compile as they did.
import ./code { Code, defined_children }
import ./reader
import ./salvage
import ./scopes
import ./surroundings
import ./syntax { Definition, Expr, Statement }

// Returns stubs from the most informative to the least, since any of them may fail to compile.
pub fn candidates(codes: [Code], id: Size, error: Expr) -> List<List<Statement>> {
  bare = defined_children(codes, id).map(child => reader.bare_definition(codes, child))
  statements = salvage.statements(codes, id)
  imports =
    statements.filter(each => codes[id].kind() is :module and salvage.is_ordinary_import(each))
  var salvaged = Map<Size, Definition>()
  for statement in statements {
    if statement is :define(definition) { salvaged[definition.id] = definition }
  }

  full = bare.map(definition => salvaged.get(definition.id) else definition)
  [
    stub(codes, id, error, imports, full),
    stub(codes, id, error, imports, bare),
    stub(codes, id, error, [], bare),
  ]
}

fn stub(
  codes: [Code],
  id: Size,
  error: Expr,
  imports: [Statement],
  definitions: [Definition],
) -> List<Statement> {
  own = surroundings.declared(codes, id)
  var kept = own.bindings() + imports + definitions.map(definition => Statement.define(definition))
  if not kept.is_empty() {
    // The compiler would drop the definitions after a plain `raise`, and then they couldn't be
    // compared. It doesn't know that a list with an item is always true.
    always = Expr.display(:list, [string("stub")])
    kept.insert(0, :branch(always, [failure(codes[id], error)], []))
  }

  own.declarations() + kept + plain(codes[id], error)
}

// The stub that keeps nothing. Every other stub ends with these statements too.
pub fn plain(code: Code, error: Expr) -> List<Statement> {
  var statements: List<Statement> = [failure(code, error)]

  // Without a `yield`, an `async for` over the stub would raise TypeError and never run it.
  if code.kind() is :function and code.has(:async_generator) {
    statements.push(:evaluate(:suspend(:give, none)))
  }

  statements
}

fn failure(code: Code, error: Expr) -> Statement {
  :raise(:call(error, [string("{code.qualified_name} wasn't recovered")], []), none)
}

fn string(text: Str) -> Expr { :constant(:string(copy text.bytes)) }

// How this file's stubs name Python's NotImplementedError. The file may have one of its own.
pub fn error_class(codes: [Code]) -> Expr {
  name = "NotImplementedError"
  if not scopes.is_bound_anywhere(codes, name) { return :name(name) }
  :attribute(:call(:name("__import__"), [string("builtins")], []), name)
}
