// Limits on the search for one body's source, so that one which is too involved doesn't cost the
// whole file.
import cores
import tasks

// These leave room for a module of 300,000 statements, or a function of 30,000 branches.
const limits = tasks.Limits { cpu: :total(10s), memory: 1 << 30 }

// Fails with a tasks.StopReport if the search goes over a limit, or runs out of stack.
pub fn run<R: Copy + Owned, E: Copy>(search: pure fn() -> R fails E) -> R {
  tasks.isolated(limits, () => cores.compute(search) else panic("nothing cancels the search"))
}
