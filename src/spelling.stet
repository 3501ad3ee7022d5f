// Compares text by what a person can see of it. Text that's pasted from a web page or a catalog
// often has odd spaces and invisible characters.
import unicode

// Two columns are the same if their headings have the same key.
pub fn key(text: Str) -> Text { unicode.name_key(visible_words(text).join(" ")) }

// The key for a lot, a species or a variety, whose apostrophes a spreadsheet may have curled.
pub fn name_key(text: Str) -> Text { key(text).replace("‘", "'").replace("’", "'") }

pub fn looks_blank(text: Str) -> Bool { visible_words(text).is_empty() }

fn visible_words(text: Str) -> List<Text> {
  unicode.words(text)
    .map(word => unicode.split_where(word, is_invisible).join(""))
    .filter(word => not word.is_empty())
}

fn is_invisible(c: Char) -> Bool {
  unicode.is_default_ignorable(c) or unicode.category(c) is :control
}
