// rebuild [--into FOLDER] FILE.pyc
//
// Prints or saves the source that can be rebuilt from a file that Python 3.11 compiled.
import cli
import io
import system
import ./accept
import ./header
import ./python { Python }
import ./rebuild
import ./report
import ./saving

// Rebuilds source from a file that Python 3.11 compiled, and lists what it can't recover.
data Options {
  file: cli.File,
  into: cli.File?,  // save it as FOLDER/NAME.py instead of printing it, but never replace a file
}

Options is cli.Cli { file as "FILE.pyc", into as "--into FOLDER" }

fn refuse(file: cli.File, reason: Str) -> u8 {
  io.report(2, "rebuild: {file} is refused: {system.unquoted_line(reason)}")
}

fn main() -> u8 {
  // Only what follows the file's Python 3.11 header is loaded.
  claim before header.strip(stripped) {
    any io.read(_, _) returned contents { contents == stripped }
  }

  claim before python.load_checked(loaded) {
    any header.strip(_) returned rest { rest == loaded }
  }

  // Nothing reaches marshal by another route, apart from what Python has compiled itself.
  claim before Python.load_untrusted(loaded) {
    any header.strip(_) returned rest { rest == loaded }
  }

  claim before Python.load(loaded) {
    any Python.compile(_) returned compiled { compiled == loaded }
  }

  // The text that's printed is the one that was recompiled and compared with the loaded code.
  claim before io.write_stdout(text) {
    any python.load_checked(_) returned codes {
      any accept.accept(original, _, _) returned accepted {
        original == codes and text == accepted.source.bytes
      }
    }
  }

  // So is the text that's saved.
  claim before io.save_new(_, text) {
    any python.load_checked(_) returned codes {
      any accept.accept(original, _, _) returned accepted {
        original == codes and text == accepted.source.bytes
      }
    }
  }

  // Unless it's lost, that text is all that's printed. With --into, it's saved instead.
  claim every cli.read<Options>(_, _, _, _, _) returned options {
    if options.into is none {
      every rebuild.rebuild(_) returned accepted {
        result == 3 or io.printed() == accepted.source.bytes
      }
    } else {
      io.printed() == "".bytes and after rebuild.rebuild(_) returned accepted {
        result == 3 or any saving.save(_, text, _) returned _ { text == accepted.source.bytes }
      }
    }
  }

  // Saving is told whether anything is listed, so that it can protect the compiled file.
  claim before saving.save(_, _, has_listing) {
    every rebuild.rebuild(_) returned accepted {
      has_listing == any status in accepted.statuses { status is not :verified }
    }
  }

  // Either way, 0 means that all of it is verified.
  claim every rebuild.rebuild(_) returned accepted {
    is_verified = every status in accepted.statuses { status is :verified }
    result == 3 or result == if is_verified { 0 } else { 1 }
  }

  claim (result == 3) == (io.write_stdout failed _ or saving.save failed _)

  // A file that's refused gets nothing but the reason.
  claim every header.strip(_) failed _ { result == 2 }
  claim every python.load_checked(_) failed _ { result == 2 }
  claim if result == 2 { io.write_stdout never called and saving.save never called }

  // A file that gets through one stage goes on to the next.
  claim io.read never returned _ or header.strip called
  claim after header.strip(_) returned _ { python.load_checked called }
  claim after python.load_checked(_) returned _ { rebuild.rebuild returned _ }

  // Without --into, files are only read.
  claim before saving.save(_, _, _) {
    any cli.read<Options>(_, _, _, _, _) returned options { options.into is not none }
  }

  claim never uses files except [files.read, saving.save]

  options = cli.read<Options>("rebuild") catch e { return cli.report(e) }
  var destination: saving.Destination? = none
  if options.into is some(folder) {
    destination = saving.destination(folder.path(), options.file.setting().path_text())
    if destination is none { return refuse(options.file, "its name begins with a dot") }
  }

  file = io.read(options.file.path()) catch e { return io.report(2, "rebuild: {e}") }
  marshaled = header.strip(file) catch e { return refuse(options.file, "{e}") }
  codes = python.load_checked(marshaled) catch e {
    return refuse(options.file, "it can't be loaded: {e.reason}")
  }

  accepted = rebuild.rebuild(codes)
  summary = system.unquoted_line(report.summary(codes, accepted.statuses))
  has_listing = accepted.statuses.any(status => status is not :verified)
  exit_code: u8 = if has_listing { 1 } else { 0 }
  if destination is some(place) {
    path = saving.save(place, accepted.source, has_listing) catch e {
      return io.report(3, "rebuild: the module wasn't saved: {e}")
    }

    Log.line("rebuild: {summary}")
    return io.report(exit_code, "rebuild: saved {system.unquoted_line(saving.shown(path))}")
  }

  io.write_stdout(accepted.source) catch e { return io.report(3, "rebuild: output was lost: {e}") }
  io.report(exit_code, "rebuild: {summary}")
}
