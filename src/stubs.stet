// What stands in for a body that wasn't recovered. A stub gives the functions inside it the
// surroundings that they need to compile as they did, and then raises an error.
import ./code { Code, defined_children }
import ./reader
import ./scopes
import ./syntax { Alias, Expr, Statement }

// The statements that make names mean what they did, for the code that's defined in this body.
pub fn surroundings(codes: [Code], id: Size) -> List<Statement> {
  code = codes[id]
  if code.kind() is :module {
    if not code.has(:future_annotations) { return [] }
    return [:import_from("__future__", [Alias { name: "annotations" }], 0)]
  }

  var statements = scopes.declare(:global, scopes.global_names(codes, id))
  statements.append(scopes.declare(:nonlocal, code.free_names))

  // A cell that's also among the local names is a parameter, so it's already bound.
  cells = code.cell_names.filter(name => not code.local_names.has(name))
  if code.kind() is :function and not cells.is_empty() {
    statements.push(:assign(cells.map(name => Expr.name(name)), :constant(:nothing)))
  }

  statements
}

pub fn with_definitions(codes: [Code], id: Size) -> List<Statement> {
  definitions =
    defined_children(codes, id).map(child => Statement.define(reader.bare_definition(codes, child)))
  surroundings(codes, id) + definitions + [failure(codes[id])]
}

pub fn failure(code: Code) -> Statement {
  message = "{code.qualified_name} wasn't recovered"
  :raise(:call(:name("NotImplementedError"), [:constant(:string(message.into_bytes()))], []), none)
}
