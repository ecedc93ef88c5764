// What makes names mean what they did, for the code that's defined in a body: that body's
// declarations, variables and imports.
//
// For its trial, a definition is compiled inside only that much of each body around it. Those
// bodies are never shown, so unlike stubs, they don't raise.
import ./code { Code, family }
import ./reader
import ./salvage
import ./scopes
import ./syntax { Alias, Expr, Statement }

pub type Surroundings {
  pub readonly id: Size,
  postpones_annotations: Bool = false,
  globals: List<Text> = [],
  free: List<Text> = [],
  cells: List<Text> = [],
  imported: Set<Text> = Set(),  // Python compiles `a.f()` differently if the module imports a.
}

pub fn of(codes: [Code], id: Size) -> Surroundings {
  var found = declared(codes, id)
  if codes[id].kind() is :module {
    found.imported = imported_names(salvage.statements(codes, id))
  }

  found
}

// Returns only what the code object says itself, which leaves out the imports.
pub fn declared(codes: [Code], id: Size) -> Surroundings {
  code = codes[id]
  if code.kind() is :module {
    return Surroundings { id, postpones_annotations: code.has(:future_annotations) }
  }

  // A cell that's also among the local names is a parameter, so it's already bound.
  cells =
    code.cell_names.filter(name => code.kind() is :function and not code.local_names.has(name))
  Surroundings { id, globals: scopes.global_names(codes, id), free: code.free_names, cells }
}

pub fn Surroundings.declarations(self) -> List<Statement> {
  if @postpones_annotations {
    return [:import_from("__future__", [Alias { name: "annotations" }], 0)]
  }

  scopes.declare(:global, @globals) + scopes.declare(:nonlocal, @free)
}

pub fn Surroundings.bindings(self) -> List<Statement> {
  if @cells.is_empty() { return [] }
  [:assign(@cells.map(name => Expr.name(name)), :constant(:nothing))]
}

fn imported_names(statements: [Statement]) -> Set<Text> {
  var names = Set<Text>()
  for statement in statements.filter(salvage.is_ordinary_import) {
    (:import_modules(aliases) | :import_from(_, aliases, _)) = statement else continue
    for alias in aliases { names.add(alias.bound_as else alias.name.cut('.').0) }
  }

  names
}

// A body that only defines one child, on the way to the code that's on trial. It may have thousands
// of imports and variables, so it gets only those whose names that code uses.
pub fn Surroundings.for_trial(
  self,
  codes: [Code],
  child: Size,
  used: Set<Text>,
) -> List<Statement> {
  narrowed = Surroundings {
    id: @id,
    postpones_annotations: @postpones_annotations,
    // If the child's own name is global, mangled or not, that changes its qualified name.
    globals: @globals.filter(name => used.has(name) or name.ends_with(codes[child].name)),
    free: @free.filter(name => used.has(name)),
    cells: @cells.filter(name => used.has(name)),
  }

  imports = used.filter(name => @imported.has(name)).map(name => Alias { name })
  narrowed.declarations()
    + narrowed.bindings()
    + imports.map(alias => Statement.import_modules([alias]))
    + [:define(reader.bare_definition(codes, child))]
}

// An import counts even where a parameter or another variable hides it.
pub fn used_names(codes: [Code], id: Size) -> Set<Text> {
  Set.of(family(codes, id).flat_map(code => code.names + code.variable_names))
}
