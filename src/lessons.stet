// The reader's decisions, and all that follows from them.
//
// Lessons are never updated. They're worked out afresh from the decisions that stand, so a
// decision that was undone or overruled can't leave anything behind.
import ./scan { Scan }

// A word is given by its index in the scan.
pub type Decision = keep(word: Size)

// Returns the word that the reader was looking at.
pub fn Decision.word(self) -> Size {
  match self {
    :keep(word) => word
  }
}

pub data Lessons {
  // The keys of the words that the reader has kept.
  approved: Set<Text> = Set(),
}

pub fn learn(scan: Scan, decisions: [Decision]) -> Lessons {
  var lessons = Lessons {}
  for decision in decisions {
    match decision {
      :keep(word) => lessons.approved.add(scan.spelling_of(word).key)
    }
  }

  lessons
}
