// Puts a name or a title in a sentence. A browser would draw the numbers, punctuation and other
// names beside an Arabic or Hebrew one from right to left too. Markup can use <bdi> for the same
// effect.

// Any other text is left as it is, so that whoever copies it gets no hidden marks.
pub fn isolated(name: Str) -> Text {
  if has_right_to_left(name) { "\u{2068}{name}\u{2069}" } else { name }
}

pub fn quoted(title: Str) -> Text { "“{isolated(title)}”" }

fn has_right_to_left(text: Str) -> Bool {
  for char in text.chars {
    if is_right_to_left(char) { return true }
  }

  false
}

// Unicode keeps the first five ranges for such scripts. The rest are marks that set that direction,
// which a name from an earlier release may have.
fn is_right_to_left(char: Char) -> Bool {
  char is '\u{590}'..='\u{8ff}' | '\u{fb1d}'..='\u{fdff}' | '\u{fe70}'..='\u{fefe}'
    or char is '\u{10800}'..='\u{10fff}' | '\u{1e800}'..='\u{1efff}'
    or char is '\u{200f}' | '\u{202b}' | '\u{202e}' | '\u{2067}'
}

test isolated {
  ""                  => ""
  "Zoë O’Neill 🗺 राम" => "Zoë O’Neill 🗺 राम"
  "فاطمة"             => "\u{2068}فاطمة\u{2069}"
  "CRM חדש"           => "\u{2068}CRM חדש\u{2069}"
  "\u{1e900}"         => "\u{2068}\u{1e900}\u{2069}"
  "\u{202e}Map"       => "\u{2068}\u{202e}Map\u{2069}"
}
