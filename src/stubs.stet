// What stands in for a body that wasn't recovered. A stub gives the functions inside it the
// surroundings that they need to compile as they did, and then raises an error.
import ./code { Code, defined_children, family }
import ./limited
import ./reader
import ./scopes
import ./syntax { Alias, Definition, Expr, Statement }

// The statements that make names mean what they did, for the code that's defined in this body.
pub fn surroundings(codes: [Code], id: Size) -> List<Statement> {
  code = codes[id]
  if code.kind() is :module {
    if not code.has(:future_annotations) { return [] }
    return [:import_from("__future__", [Alias { name: "annotations" }], 0)]
  }

  var statements = scopes.declare(:global, scopes.global_names(codes, id))
  statements.append(scopes.declare(:nonlocal, code.free_names))

  // A cell that's also among the local names is a parameter, so it's already bound.
  cells = code.cell_names.filter(name => not code.local_names.has(name))
  if code.kind() is :function and not cells.is_empty() {
    statements.push(:assign(cells.map(name => Expr.name(name)), :constant(:nothing)))
  }

  statements
}

// Python compiles `a.f()` differently if the module imports the name a anywhere.
pub fn imported_names(codes: [Code], id: Size) -> Set<Text> {
  var names = Set<Text>()
  if codes[id].kind() is not :module { return names }

  for statement in limited.salvage(codes, id).filter(is_ordinary_import) {
    (:import_modules(aliases) | :import_from(_, aliases, _)) = statement else continue
    for alias in aliases { names.add(alias.bound_as else alias.name.cut('.').0) }
  }

  names
}

// What a trial of one definition needs, beyond the surroundings. A module may have thousands of
// imports and definitions, so it gets only the imports whose names it uses.
pub fn for_trial(codes: [Code], id: Size, imported: Set<Text>) -> List<Statement> {
  used = Set.of(family(codes, id).flat_map(names_in)).filter(name => imported.has(name))
  used.map(name => Statement.import_modules([Alias { name }]))
    + [:define(reader.bare_definition(codes, id))]
}

// An import counts even where a parameter or another variable hides it.
fn names_in(code: Code) -> List<Text> { code.names + code.local_names + code.cell_names }

fn is_ordinary_import(statement: Statement) -> Bool {
  match statement {
    :import_modules(_) => true
    :import_from(module, _, _) => module != "__future__"
    else => false
  }
}

// Returns stubs from the most informative to the least, since any of them may fail to compile.
pub fn candidates(codes: [Code], id: Size) -> List<List<Statement>> {
  bare = defined_children(codes, id).map(child => reader.bare_definition(codes, child))
  statements = limited.salvage(codes, id)
  imports = statements.filter(each => codes[id].kind() is :module and is_ordinary_import(each))
  var salvaged = Map<Size, Definition>()
  for statement in statements {
    if statement is :define(definition) { salvaged[definition.id] = definition }
  }

  full = bare.map(definition => salvaged.get(definition.id) else definition)
  [stub(codes, id, imports, full), stub(codes, id, imports, bare), stub(codes, id, [], bare)]
}

fn stub(
  codes: [Code],
  id: Size,
  imports: [Statement],
  definitions: [Definition],
) -> List<Statement> {
  defined = definitions.map(definition => Statement.define(definition))
  surroundings(codes, id) + imports + defined + [failure(codes[id])]
}

pub fn failure(code: Code) -> Statement {
  message = "{code.qualified_name} wasn't recovered"
  :raise(:call(:name("NotImplementedError"), [:constant(:string(message.into_bytes()))], []), none)
}
