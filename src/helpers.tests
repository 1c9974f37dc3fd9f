import ./outline
import ./sheets { Entry }

pub const sample_page = "main\n  p.note\n  p.note.warning\n  h1"

pub fn read_items(css: Str) -> List<Entry> { sheets.parse(css, outline.parse(sample_page)).items }

pub fn titles(items: [Entry]) -> Text { items.map(item => item.title()).join(" | ") }
