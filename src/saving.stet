// Puts a rebuilt module in the folder that `--into` names.
import io

// Why a module with something listed wasn't saved. Importing it would have Python compile it into
// __pycache__, over what may be the only copy of the lost code.
pub type Hazard = compiled_file(path: Text) | unreadable_cache(io.Error)

Hazard is Shown {
  fn text(self) -> LogLine {
    reason: LogLine = match self {
      :compiled_file(path) => "Python could overwrite {path} with its stubs"
      :unreadable_cache(error) =>
        "its compiled file may be in a folder that can't be looked into ({error})"
    }

    "something in it is listed, and {reason}. Move the compiled file elsewhere first."
  }
}

// The folder that a module goes in, and the name that it's imported by.
pub type Destination { folder: Path, module: Text }

// A module is named after its compiled file, as lost is for kept/lost.cpython-311.pyc. Returns none
// if that file's own name begins with a dot.
pub fn destination(folder: Path, compiled_path: Str) -> Destination? {
  (before, after) = compiled_path.cut_last('/')
  name = after else before
  if name.starts_with(".") { none } else { Destination { folder, module: name.cut('.').0 } }
}

// A shell completes a folder's name with a slash.
pub fn shown(path: Path) -> Text { path.display().replace("//", "/") }

// Saves a module, and returns where it is. It's saved whole or not at all, and never replaces a
// file. One that an earlier run has saved counts as saved, whatever __pycache__ holds.
pub fn save(to: Destination, source: [u8], has_listing: Bool) -> Path {
  // Nothing here can replace or remove a file, or write a part of one.
  claim never uses files except [files.read, io.make_folders, io.save_new, io.sync, io.sync_parent]

  claim if succeeds {
    (any io.save_new(at, text) returned _ { at.bytes == result.bytes and text == source })
      or any io.read(at, _) returned text { at.bytes == result.bytes and text == source }
  }

  claim before io.save_new(_, _) { not has_listing or check_cache returned _ }

  path: Path = "{to.folder}/{to.module}.py"
  io.make_folders(to.folder)
  if has_listing {
    check_cache(to.folder, to.module) catch hazard {
      if confirm_saved(path, source) { return path }
      fail hazard
    }
  }

  io.save_new(path, source) catch e {
    if e.reason is :exists and confirm_saved(path, source) { return path }
    fail e
  }

  path
}

// Fails unless the folder's __pycache__ is known to hold no MODULE.*.pyc.
fn check_cache(folder: Path, module: Str) {
  cache: Path = "{folder}/__pycache__"
  names = io.list_names(cache) catch e {
    if e.reason is :missing { return }
    fail Hazard.unreadable_cache(e)
  }

  for name in names {
    if name.strip_prefix("{module}.") is some(rest) and rest.ends_with(".pyc") {
      fail Hazard.compiled_file("{shown(cache)}/{name}")
    }
  }
}

// Says whether an earlier run has saved this source. It may have been stopped before that was
// durable, so this finishes the job.
fn confirm_saved(path: Path, source: [u8]) -> Bool {
  if not holds(path, source) { return false }

  io.sync(path)
  io.sync_parent(path)
  true
}

// Whatever can't be read, such as a broken link, isn't known to hold the source.
fn holds(path: Path, source: [u8]) -> Bool {
  (io.stat(path)?.kind == :file and io.read(path, source.size) == source) catch _ { false }
}
