// Puts a rebuilt module in the folder that `--into` names.
import io

// Why a module with something listed wasn't saved. Importing it would have Python compile it into
// __pycache__, over what may be the only copy of the lost code.
pub type Hazard = compiled_file(path: Text) | unreadable_cache(io.Error)

Hazard is Shown {
  fn text(self) -> LogLine {
    reason: LogLine = match self {
      :compiled_file(path) => "Python could overwrite {path} with its stubs"
      :unreadable_cache(error) =>
        "its compiled file may be in a folder that can't be looked into ({error})"
    }

    "something in it is listed, and {reason}. Move the compiled file elsewhere first."
  }
}

// Returns a file's own name, without its folders.
pub fn own_name(path: Str) -> Str {
  (before, after) = path.cut_last('/')
  after else before
}

// A shell completes a folder's name with a slash.
pub fn shown(path: Path) -> Text { path.display().replace("//", "/") }

// Saves a module under its compiled file's name, as lost.py for lost.cpython-311.pyc, and returns
// where it is. It's saved whole or not at all, and never replaces a file.
pub fn save(folder: Path, compiled_name: Str, source: [u8], has_listing: Bool) -> Path {
  // Nothing here can replace or remove a file, or write a part of one.
  claim never uses files except [files.read, io.make_folders, io.save_new, io.sync, io.sync_parent]

  claim if succeeds {
    (any io.save_new(at, text) returned _ { at.bytes == result.bytes and text == source })
      or any io.read(at, _) returned text { at.bytes == result.bytes and text == source }
  }

  claim before io.save_new(_, _) { not has_listing or check_cache returned _ }

  (stem, _) = compiled_name.cut('.')
  path: Path = "{folder}/{stem}.py"
  io.make_folders(folder)
  {
    if has_listing { check_cache(folder, stem) }
    io.save_new(path, source)
  } catch e {
    is_in_the_way = e is Hazard(_) | io.Error(io.Error { reason: :exists, .. })
    if not is_in_the_way or not holds(path, source) { fail e }

    // An earlier run has saved it, but may have been stopped before that was durable.
    io.sync(path)
    io.sync_parent(path)
  }

  path
}

// Fails unless the folder's __pycache__ is known to hold no STEM.*.pyc.
fn check_cache(folder: Path, stem: Str) {
  cache: Path = "{folder}/__pycache__"
  names = io.list_names(cache) catch e {
    if e.reason is :missing { return }
    fail Hazard.unreadable_cache(e)
  }

  for name in names {
    if name.strip_prefix("{stem}.") is some(rest) and rest.ends_with(".pyc") {
      fail Hazard.compiled_file("{shown(cache)}/{name}")
    }
  }
}

// Whatever can't be read, such as a broken link, isn't known to hold the source.
fn holds(path: Path, source: [u8]) -> Bool {
  (io.stat(path)?.kind == :file and io.read(path, source.size) == source) catch _ { false }
}
