// Texts and decisions for the tests in which one text teaches another.
import server/scenarios { write_file }
import ./machine { on_machine }

pub const chapter_two = "THACKRAY met Thackray's rnan and Pruitt."

// These keys keep the name in one.txt, fix its two misreadings, and quit without saving.
pub const do_one = "k\r\rqn"

pub fn on_chapters(scene: fn()) {
  on_machine(() => {
    write_file("one.txt", "Thackray had a rnill and sorne land.")
    write_file("two.txt", chapter_two)
    scene()
  })
}

// Between them, these decisions teach every kind of lesson.
const teachings: List<Text> = [
  "Horne", "horne", "McKay", "MacDonald", "Macdonald", "Harrnon", "Weiß", "rnill>mill",
  "TIRNE>TIME", "HARRNON>HARMON", "harrnon>Harmon", "harrnon>Hanson", "loolc>look", "ii>",
  "thackray>Thackray", "Pruxtt's>Pruitt's", "Pruxtt's>Pruitts", "deLancev>deLancey", "hornc>horne",
]

pub type Picks = List<u8> where it.size <= 4

pub fn teachings_of(picks: Picks) -> Text {
  picks.map(pick => "{teachings[pick % teachings.size]} ").join("")
}
