// Puts a rebuilt module in the folder that `--into` names.
import io

// Returns a file's own name, without its folders.
pub fn own_name(path: Str) -> Str {
  (before, after) = path.cut_last('/')
  after else before
}

// Saves a module under its compiled file's name, as lost.py for lost.cpython-311.pyc, and returns
// where it is. It's saved whole or not at all, and never replaces a file.
pub fn save(folder: Path, compiled_name: Str, source: [u8]) -> Path {
  (stem, _) = compiled_name.cut('.')
  path: Path = "{folder}/{stem}.py"
  io.make_folders(folder)
  io.save_new(path, source)
  path
}
