// Puts a rebuilt module in the folder that `--into` names.
import io

// Returns a file's own name, without its folders.
pub fn own_name(path: Str) -> Str {
  (before, after) = path.cut_last('/')
  after else before
}

// Saves a module under its compiled file's name, as lost.py for lost.cpython-311.pyc, and returns
// where it is. It's saved whole or not at all, and never replaces a file.
pub fn save(folder: Path, compiled_name: Str, source: [u8]) -> Path {
  // Nothing here can replace or remove a file, or write a part of one.
  claim never uses files except [files.read, io.make_folders, io.save_new, io.sync, io.sync_parent]

  claim if succeeds {
    (any io.save_new(at, text) returned _ { at.bytes == result.bytes and text == source })
      or any io.read(at, _) returned text { at.bytes == result.bytes and text == source }
  }

  (stem, _) = compiled_name.cut('.')
  path: Path = "{folder}/{stem}.py"
  io.make_folders(folder)
  io.save_new(path, source) catch e {
    if e.reason is not :exists or not holds(path, source) { fail e }

    // An earlier run has saved it, but may have been stopped before that was durable.
    io.sync(path)
    io.sync_parent(path)
  }

  path
}

// Whatever can't be read, such as a broken link, isn't known to hold the source.
fn holds(path: Path, source: [u8]) -> Bool {
  (io.stat(path)?.kind == :file and io.read(path, source.size) == source) catch _ { false }
}
