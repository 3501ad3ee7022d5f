// What a seed saver has written down.
import unicode

// Lengths are exact to the millimeter, so that rounding never decides whether two plots are too
// close.
pub type Meters = Decimal(3)
pub type Distance = Meters where it >= 0

// A name as it was written, and the key by which it's compared.
pub data Name { text: Text, key: Text }

pub fn Name.new(text: Str) -> Name { Name { text, key: unicode.name_key(text) } }
