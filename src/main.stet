// rebuild FILE.pyc
//
// Prints the source that can be rebuilt from a file that Python 3.11 compiled.
import cli
import io
import system
import ./accept
import ./header
import ./python
import ./rebuild
import ./report

// Rebuilds source from a file that Python 3.11 compiled, and lists what it can't recover.
data Options { file: cli.File }

Options is cli.Cli { file as "FILE.pyc" }

fn refuse(file: cli.File, reason: Str) -> u8 {
  io.report(2, "rebuild: {file} is refused: {system.unquoted_line(reason)}")
}

fn main() -> u8 {
  // Only what follows a Python 3.11 header is loaded.
  claim before python.load_checked(loaded) {
    any header.strip(_) returned rest { rest == loaded }
  }

  // The text that's printed is the one that was recompiled and compared with the loaded code.
  claim before io.write_stdout(text) {
    any python.load_checked(_) returned codes {
      any accept.accept(original, _, _) returned accepted {
        original == codes and text == accepted.source.bytes
      }
    }
  }

  claim never uses files except [files.read]

  options = cli.read<Options>("rebuild") catch e { return cli.report(e) }
  file = io.read(options.file.path()) catch e { return io.report(2, "rebuild: {e}") }
  marshaled = header.strip(file) catch e { return refuse(options.file, "{e}") }
  codes = python.load_checked(marshaled) catch e {
    return refuse(options.file, "it can't be loaded: {e.reason}")
  }

  accepted = rebuild.rebuild(codes)
  io.write_stdout(accepted.source) catch e { return io.report(3, "rebuild: output was lost: {e}") }

  summary = system.unquoted_line(report.summary(codes, accepted.statuses))
  io.report(if accepted.statuses.has(:listed) { 1 } else { 0 }, "rebuild: {summary}")
}
