// What stands in for a body that wasn't recovered. A stub raises an error at once. Below that, it
// gives the functions inside it the surroundings that they need to compile as they did.
import tasks
import ./code { Code, defined_children, family }
import ./limited
import ./reader
import ./scopes
import ./syntax { Alias, Definition, Expr, Statement }

// What makes names mean what they did, for the code that's defined in a body.
pub type Surroundings {
  pub readonly id: Size,
  postpones_annotations: Bool = false,
  globals: List<Text> = [],
  free: List<Text> = [],
  cells: List<Text> = [],
  imported: Set<Text> = Set(),  // Python compiles `a.f()` differently if the module imports a.
}

pub fn surroundings(codes: [Code], id: Size) -> Surroundings {
  var found = declared(codes, id)
  if codes[id].kind() is :module { found.imported = imported_names(salvage(codes, id)) }
  found
}

fn declared(codes: [Code], id: Size) -> Surroundings {
  code = codes[id]
  if code.kind() is :module {
    return Surroundings { id, postpones_annotations: code.has(:future_annotations) }
  }

  // A cell that's also among the local names is a parameter, so it's already bound.
  cells =
    code.cell_names.filter(name => code.kind() is :function and not code.local_names.has(name))
  Surroundings { id, globals: scopes.global_names(codes, id), free: code.free_names, cells }
}

fn Surroundings.declarations(self) -> List<Statement> {
  if @postpones_annotations {
    return [:import_from("__future__", [Alias { name: "annotations" }], 0)]
  }

  scopes.declare(:global, @globals) + scopes.declare(:nonlocal, @free)
}

fn Surroundings.bindings(self) -> List<Statement> {
  if @cells.is_empty() { return [] }
  [:assign(@cells.map(name => Expr.name(name)), :constant(:nothing))]
}

// Nothing is salvaged from a body that's too involved.
fn salvage(codes: [Code], id: Size) -> List<Statement> {
  limited.run(() => reader.salvage(codes, id)) catch tasks.StopReport(_) { [] }
}

fn imported_names(statements: [Statement]) -> Set<Text> {
  var names = Set<Text>()
  for statement in statements.filter(is_ordinary_import) {
    (:import_modules(aliases) | :import_from(_, aliases, _)) = statement else continue
    for alias in aliases { names.add(alias.bound_as else alias.name.cut('.').0) }
  }

  names
}

// A body that only defines one child, on the way to the code that's on trial. It may have thousands
// of imports and variables, so it gets only those whose names that code uses.
pub fn Surroundings.for_trial(
  self,
  codes: [Code],
  child: Size,
  used: Set<Text>,
) -> List<Statement> {
  narrowed = Surroundings {
    id: @id,
    postpones_annotations: @postpones_annotations,
    // If the child's own name is global, mangled or not, that changes its qualified name.
    globals: @globals.filter(name => used.has(name) or name.ends_with(codes[child].name)),
    free: @free.filter(name => used.has(name)),
    cells: @cells.filter(name => used.has(name)),
  }

  imports = used.filter(name => @imported.has(name)).map(name => Alias { name })
  narrowed.declarations()
    + narrowed.bindings()
    + imports.map(alias => Statement.import_modules([alias]))
    + [:define(reader.bare_definition(codes, child))]
}

// An import counts even where a parameter or another variable hides it.
pub fn used_names(codes: [Code], id: Size) -> Set<Text> {
  Set.of(family(codes, id).flat_map(code => code.names + code.variable_names))
}

fn is_ordinary_import(statement: Statement) -> Bool {
  match statement {
    :import_modules(_) => true
    :import_from(module, _, _) => module != "__future__"
    else => false
  }
}

// Returns stubs from the most informative to the least, since any of them may fail to compile.
pub fn candidates(codes: [Code], id: Size, error: Expr) -> List<List<Statement>> {
  bare = defined_children(codes, id).map(child => reader.bare_definition(codes, child))
  statements = salvage(codes, id)
  imports = statements.filter(each => codes[id].kind() is :module and is_ordinary_import(each))
  var salvaged = Map<Size, Definition>()
  for statement in statements {
    if statement is :define(definition) { salvaged[definition.id] = definition }
  }

  full = bare.map(definition => salvaged.get(definition.id) else definition)
  [
    stub(codes, id, error, imports, full),
    stub(codes, id, error, imports, bare),
    stub(codes, id, error, [], bare),
  ]
}

fn stub(
  codes: [Code],
  id: Size,
  error: Expr,
  imports: [Statement],
  definitions: [Definition],
) -> List<Statement> {
  own = declared(codes, id)
  var kept = own.bindings() + imports + definitions.map(definition => Statement.define(definition))
  if not kept.is_empty() {
    // The compiler would drop the definitions after a plain `raise`, and then they couldn't be
    // compared. It doesn't know that a list with an item is always true.
    always = Expr.display(:list, [string("stub")])
    kept.insert(0, :branch(always, [failure(codes[id], error)], []))
  }

  own.declarations() + kept + ending(codes[id], error)
}

// This is a whole stub, where there's nothing to keep.
pub fn ending(code: Code, error: Expr) -> List<Statement> {
  var statements: List<Statement> = [failure(code, error)]

  // Without a `yield`, an `async for` over the stub would raise TypeError and never run it.
  if code.kind() is :function and code.has(:async_generator) {
    statements.push(:evaluate(:suspend(:give, none)))
  }

  statements
}

fn failure(code: Code, error: Expr) -> Statement {
  :raise(:call(error, [string("{code.qualified_name} wasn't recovered")], []), none)
}

fn string(text: Str) -> Expr { :constant(:string(copy text.bytes)) }

// How this file's stubs name Python's NotImplementedError. The file may have one of its own.
pub fn error_class(codes: [Code]) -> Expr {
  name = "NotImplementedError"
  if not scopes.is_bound_anywhere(codes, name) { return :name(name) }
  :attribute(:call(:name("__import__"), [string("builtins")], []), name)
}
