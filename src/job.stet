// The files of one proofreading job: the corrected copy, and the progress that's saved beside it.
import io
import ./disk { read_if_there }
import ./original { Original }
import ./progress { Progress, digest, is_record_of }
import ./review { Review }
import ./scan { Scan }

pub type Job {
  original: Original,
  text_digest: Text,
  pub readonly copy_path: Path,
  // The digest of the copy that this job last saved.
  copy_digest: Text? = none,
}

pub data HasOtherContents {}

pub fn progress_beside(copy_path: Path) -> Path { "{copy_path}.progress" }

// Refuses a job whose progress could never be saved, since the original or a pipe is in its place.
pub fn Job.new(original: Original, text: [u8], copy_path: Path) -> Job {
  job = Job { original, text_digest: digest(text), copy_path }
  original.spare(job.progress_path())
  refuse_unless_file(job.progress_path())
  job
}

pub fn Job.progress_path(self) -> Path { progress_beside(@copy_path) }

// Returns whether the progress file has a job on this very text.
pub fn Job.can_resume(self, scan: Scan) -> Bool {
  saved = read_if_there(@progress_path()) else return false
  _ = progress.decode(saved, scan, @text_digest) catch progress.Problem(_) { return false }
  true
}

// Returns none if there's nothing to resume. The built-in sample always starts afresh.
pub fn Job.load_progress(edit self, scan: Scan) -> Progress? {
  claim if succeeds and result is some(found) { found.fits(scan) }

  // Whatever was saved comes back.
  claim if @original.path is not none { io.read called }
  claim every io.read(path, _) returned bytes {
    path == @progress_path() and every saved: Progress {
      if is_record_of(bytes, saved, scan, @text_digest) { succeeds and result == saved }
    }
  }

  if @original.path is none { return none }

  saved = progress.decode(try read_if_there(@progress_path()), scan, @text_digest)
  @copy_digest = saved.copy_digest
  saved
}

pub fn Job.save_progress(self, review: Review, cursor: Size) {
  proved require cursor < review.scan.words.size
  claim if succeeds and @original.path is not none { io.save returned _ }
  claim before io.save(path, bytes, _) {
    path == @progress_path()
      and is_record_of(
        bytes,
        Progress { decisions: review.decisions, cursor, copy_digest: @copy_digest },
        review.scan.value,
        @text_digest,
      )
  }

  if @original.path is none { return }

  current = Progress { decisions: review.decisions, cursor, copy_digest: @copy_digest }
  @original.save_other(@progress_path(), current.encode(review.scan.value, @text_digest))
}

// Returns whether the review has fixes that the last saved copy lacks, or the other way round.
pub fn Job.is_copy_behind(self, review: Review) -> Bool {
  digest(review.corrected()) != (@copy_digest else @text_digest)
}

// Saves the corrected copy. Unless `overwrites` is true, it only replaces what this job saved
// itself, since the reader may have gone on working on the copy in an editor.
pub fn Job.save_copy(edit self, corrected: [u8], overwrites: Bool) {
  claim before io.save(path, contents, _) { path == old @copy_path and contents == corrected }
  claim if succeeds { io.save returned _ }

  // There's no use in asking about a file that can't be replaced.
  @original.spare(@copy_path)
  refuse_unless_file(@copy_path)
  if not overwrites and read_if_there(@copy_path) is some(existing) {
    if existing != corrected and digest(existing) != @copy_digest { fail HasOtherContents {} }
  }

  @original.save_other(@copy_path, corrected)
  @copy_digest = digest(corrected)
}

// Reading a pipe or a device may never end. A file that's missing is fine.
fn refuse_unless_file(path: Path) {
  if io.stat(path) is some(stat) and stat.kind is not :file { fail io.error(path, :not_file) }
}
