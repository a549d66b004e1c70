// Refuses a table's path that the Python module couldn't open, or couldn't read again.
import io
import system
import ./table_file { LoadError }

pub fn vet(path: Path) {
  if not is_usable_name(path.display()) { fail LoadError.unusable_name }
  if is_stream(path) { fail LoadError.not_a_file }
}

// The sandbox doesn't let the module open a name with a line feed. And the module gets the name as
// text, in which any byte that isn't UTF-8 has been replaced by an escape.
fn is_usable_name(name: Str) -> Bool {
  not name.has('\n') and system.raw_name_bytes(name) == name.bytes
}

// A rebuild couldn't read a stream again, and might wait for it forever.
fn is_stream(path: Path) -> Bool {
  // If the path can't be looked at, the module says why when it fails to load it.
  stat = io.stat(path) catch io.Error(_) { none }
  stat?.kind is some(:pipe | :socket | :char_device)
}
