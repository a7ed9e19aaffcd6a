// The names of people and departments, which are all that tells one from another on the page. So
// none may take a name that another has.
import calls
import unicode
import ./state { State, UserName }

// What's left of a name without its case, spacing, punctuation and invisible characters.
fn bare(name: Str) -> Text {
  var kept = ""
  for char in unicode.nfkc(name).chars {
    if unicode.is_word_char(char) and not unicode.is_default_ignorable(char) {
      kept.push_char(char)
    }
  }

  unicode.name_key(kept)
}

// Whether a name shows as something, and leaves the sentence that it's put in as it was.
pub fn is_legible(name: Str) -> Bool {
  var has_letter = false
  for char in name.chars {
    if sets_direction(char) { return false }
    is_visible = not unicode.is_default_ignorable(char)
    if is_visible and (unicode.is_letter(char) or unicode.is_digit(char)) { has_letter = true }
  }

  has_letter
}

pub fn has_direction_mark(text: Str) -> Bool {
  for char in text.chars {
    if sets_direction(char) { return true }
  }

  false
}

// These are invisible, and can have the text after them drawn backward.
fn sets_direction(char: Char) -> Bool {
  char is '\u{61c}' | '\u{200e}' | '\u{200f}' | '\u{202a}'..='\u{202e}' | '\u{2066}'..='\u{2069}'
}

// Whether anyone but this user has the name, or one that's written nearly the same.
pub fn is_taken(db: State, user_id: Str, name: Str) -> Bool {
  // The rules and the mutations both call this, so only this claim would notice a mistake in it.
  claim result == any id: Text {
    id != user_id and db.names.row(id) is some(other) and bare(other) == bare(name)
  }

  wanted = bare(name)
  others = db.names.all().keys().filter(id => id != user_id)
  others.any(id => db.names.get(id) is some(other) and bare(other) == wanted)
}

// The same, for a department.
pub fn is_taken_by_department(db: State, own_id: Str, name: Str) -> Bool {
  claim result == any id: Text {
    id != own_id and db.departments.row(id) is some(other) and bare(other.name) == bare(name)
  }

  wanted = bare(name)
  others = db.departments.all().keys().filter(id => id != own_id)
  others.any(id => db.departments.get(id) is some(other) and bare(other.name) == wanted)
}

pub fn check_is_legible(name: Str) {
  if not is_legible(name) {
    fail calls.invalid(
      "A name needs a letter or a digit, and no hidden marks. Try typing it out.",
      field: "name",
    )
  }
}

pub fn save(edit db: State, user_id: Str, name: UserName) {
  check_is_legible(name)
  if is_taken(db, user_id, name) {
    fail calls.invalid("Someone else already has that name.", field: "name")
  }

  db.names.put(user_id, name)
}

// Names a lead who is added by the server's settings. An earlier one may have kept this name.
pub fn save_for_new_lead(edit db: State, user_id: Str) {
  var name: UserName = "Web team lead", number = 1
  while is_taken(db, user_id, name) {
    number += 1
    name = "Web team lead {number}"
  }

  save(edit db, user_id, name) catch _ { panic("this name is legible and free") }
}

test bare {
  "Web team lead"      => "webteamlead"
  "Zoë O’Neill 2"      => "zoëoneill2"
  "Zoe\u{308}\u{3164}" => "zoë"
  "राम"                => "राम"
}
