import ./garments { Color, Garment, Kind, Outfit, Trim }
import ./page { Page }

pub fn outfit(color: Color, kinds: [Kind], trim: Trim = :plain) -> Outfit {
  Outfit.of(kinds.map(kind => Garment { kind, color, trim }))
}

// A page as one line, so that a test needn't know where it wraps.
pub fn flat(page: Page) -> Text { "{page}".replace("\n", " ").words().list().join(" ") }

// Each of a page's paragraphs as one line.
pub fn paragraphs(page: Page) -> List<Text> {
  page.lines.split_where(line => line.is_empty()).map(lines => lines.join(" "))
}
