// What the tests of several modules share.
import ./outline
import ./sheets { Entry }

pub const sample_page = "main\n  p.note\n  p.note.warning\n  h1"

pub fn read_items(css: Str) -> List<Entry> { sheets.parse(css, outline.parse(sample_page)).items }

pub fn titles(items: [Entry]) -> Text { items.map(item => item.title()).join(" | ") }

// In the CSS of a test, | only ever stands for a line break.
pub fn lined(pattern: Str, newline: Str = "\n") -> Text { pattern.replace("|", newline) }

// A *pick* is a generated number that chooses from a list of any size.
pub type Picks = List<u8> where it.size <= 30

pub fn position_in<T>(choices: [T], pick: Size) -> Size { pick % choices.size }

pub fn choose<T>(choices: [T], pick: Size) -> read T { choices[position_in(choices, pick)] }

pub fn choose_each(choices: [Str], picks: [u8]) -> List<Text> {
  picks.map(pick => "{choose(choices, pick)}")
}
