// Every character that Unicode's own tables give a property.
fn chars_with(property: Str) -> List<Char> {
  ranges = unicode.property_ranges(property) else panic("there's no such property")
  var found = List<Char>()
  for range in ranges.chunks(2) {
    for code in range[0]..=range[1] { found.push(Char(code)) }
  }

  found
}

test "a name has no character that sets the direction of text" {
  controls = chars_with("Bidi_Control")
  expect controls.size == 12
  (before, after) = each(("", "Ann"), ("A", "nn"), ("Ann", ""))
  for char in controls {
    expect not is_legible("{before}{char}{after}") and has_direction_mark("{before}{char}{after}")
  }
}

test "a name isn't only spaces, marks, symbols or invisible characters" {
  property: Str = each("White_Space", "Default_Ignorable_Code_Point", "Cc", "M", "P", "S")
  for char in chars_with(property) { expect not is_legible("{char}") }
}

// The Persian name has an invisible character that its spelling needs.
expect is_legible(each("Zoë O’Neill", "R&D", "360", "שרה", "علی\u{200c}رضا", "राम", "李", "Ann 🙂"))
expect not has_direction_mark(each("Rota", "🗺", "שרה", "علی\u{200c}رضا"))
