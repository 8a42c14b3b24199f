// The file that was scanned. Every change to the disk is made here, after a check that it spares
// that file.
import io

// `path` is none for the built-in sample.
pub type Original { pub readonly path: Path? }

// `path` leads to the original, by its own name or by a link.
pub data IsTheOriginal { path: Path }

IsTheOriginal is Shown {
  fn text(self) -> LogLine { "{@path} is the original" }
}

pub fn Original.new(path: Path?) -> Original {
  claim identical(result.path, path)

  Original { path }
}

spec fn Original.is_found_not_to_be(self, path: Path) -> Bool {
  if @path is some(scanned) { last io.is_same_file(scanned, path) returned false }
}

// Fails if `path` leads to the original.
pub fn Original.spare(self, path: Path) {
  if @path is some(scanned) and io.is_same_file(scanned, path) { fail IsTheOriginal { path } }
}

pub fn Original.save_other(self, path: Path, contents: [u8]) {
  claim before io.save(saved, _, _) { @is_found_not_to_be(saved) }
  claim never uses files except [files.read, io.save]

  @spare(path)
  io.save(path, contents)
}

// Creates the file if it's missing, and doesn't wait for it.
pub fn Original.lock_other(self, path: Path) -> io.Lock {
  claim before io.lock(locked, _, _) { @is_found_not_to_be(locked) }
  claim never uses files except [files.read, io.lock]

  @spare(path)
  io.lock(path, 0s)
}

pub fn Original.remove_other(self, path: Path) {
  claim before io.remove(removed, _) { @is_found_not_to_be(removed) }
  claim never uses files except [files.read, io.remove]

  @spare(path)
  io.remove(path, durable: false)
}
