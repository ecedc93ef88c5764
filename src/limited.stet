// Runs the reader under limits, so that one body which is too involved doesn't cost the whole file.
import cores
import tasks
import ./code { Code }
import ./reader
import ./syntax { Statement }

// These leave room for a module of 300,000 statements, or a function of 30,000 branches.
const limits = tasks.Limits { cpu: :total(10s), memory: 1 << 30 }

const never_canceled = "nothing cancels the reader"

pub fn read_body(codes: [Code], id: Size) -> List<Statement> {
  tasks.isolated(limits, () => {
    cores.compute(() => reader.read_body(codes, id)) else panic(never_canceled)
  })
}

// Nothing is salvaged from a body that's too involved.
pub fn salvage(codes: [Code], id: Size) -> List<Statement> {
  tasks.isolated(limits, () => {
    cores.compute(() => reader.salvage(codes, id)) else panic(never_canceled)
  }) catch tasks.StopReport(_) {
    []
  }
}
