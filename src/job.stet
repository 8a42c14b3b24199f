// The files of one proofreading job.
import codec
import io
import sha256

// `source` is none for the built-in sample.
pub type Job {
  source: Path?,
  pub readonly copy_path: Path,
  // The digest of the copy that this job last saved.
  copy_digest: Text? = none,
}

pub type SaveError = is_the_source | has_other_contents

pub fn Job.new(source: Path?, copy_path: Path) -> Job { Job { source, copy_path } }

fn digest(bytes: [u8]) -> Text { codec.hex(sha256.sha256(bytes)) }

// Saves the corrected copy. Unless `overwrites` is true, it only replaces what this job saved
// itself, since the reader may have gone on working on the copy in an editor.
pub fn Job.save_copy(edit self, corrected: [u8], overwrites: Bool) {
  if @source is some(source) and io.is_same_file(source, @copy_path) {
    fail SaveError.is_the_source
  }

  if not overwrites and read_if_there(@copy_path) is some(existing) {
    if existing != corrected and digest(existing) != @copy_digest {
      fail SaveError.has_other_contents
    }
  }

  io.save(@copy_path, corrected)
  @copy_digest = digest(corrected)
}

fn read_if_there(path: Path) -> List<u8>? {
  io.read(path) catch io.Error { reason: :missing, .. } { none }
}
