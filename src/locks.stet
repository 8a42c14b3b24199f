// Keeps other runs off a copy's job or a notebook, since two would save over each other.
import io
import ./original { IsTheOriginal, Original }

pub type LockError = busy | unwritable(io.Error)

// `file` is the one that was made just for this lock, if any was.
type Held { lock: io.Lock, file: LockFile? }

data LockFile { path: Path, original: Original }

// The locks that this run holds, the oldest first.
pub type Locks { held: List<Held> }

pub fn lock_beside(file: Path) -> Path { "{file}.lock" }

// The locks that `work` takes last until it returns or fails.
pub fn with_locks<T: Owned, E>(work: fn(edit Locks) -> T fails E) -> T fails E {
  var locks = Locks { held: [] }
  outcome = work(edit locks) catch e {
    locks.release()
    fail e
  }

  locks.release()
  outcome
}

pub fn Locks.take_beside(edit self, file: Path, original: Original)
    fails LockError | IsTheOriginal {
  path = lock_beside(file)
  lock = original.lock_other(path) catch io.Error(e) {
    fail if e.reason is :busy { LockError.busy } else { LockError.unwritable(e) }
  }

  @held.push(Held { lock, file: LockFile { path, original } })
}

// Holds on to a lock on a file that has to stay.
pub fn Locks.add(edit self, take lock: io.Lock) { @held.push(Held { lock, file: none }) }

// Each file is removed while its lock is still held.
fn Locks.release(edit self) {
  while @held.pop() is some(last) {
    if last.file is some(file) { file.remove() }
    _ = take last
  }
}

// A file that has anything in it isn't ours. One that's left behind doesn't stop the next run.
fn LockFile.remove(self) {
  {
    if io.stat(@path)?.size == 0 { @original.remove_other(@path) }
  } catch _ {}
}
