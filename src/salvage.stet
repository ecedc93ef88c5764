// The statements that can be read from a body, even if the whole of it can't be.
import tasks
import ./code { Code }
import ./limited
import ./reader
import ./syntax { Statement }

// Nothing is salvaged from a body that's too involved.
pub fn statements(codes: [Code], id: Size) -> List<Statement> {
  limited.run(() => reader.salvage(codes, id)) catch tasks.StopReport(_) { [] }
}

pub fn is_ordinary_import(statement: Statement) -> Bool {
  match statement {
    :import_modules(_) => true
    :import_from(module, _, _) => module != "__future__"
    else => false
  }
}
