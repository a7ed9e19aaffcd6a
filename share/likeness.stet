// Guesses whether two titles ask for the same thing.
import text_search

const common_words: [Str] = [
  "all", "and", "can", "for", "from", "into", "new", "one", "online", "our", "page", "that", "the",
  "this", "tool", "web", "website", "with", "you", "your",
]

// How many telling words the two have in common.
pub fn shared_words(first: Str, second: Str) -> Int {
  others = keywords(second)
  keywords(first).count(word => others.has(word))
}

// Each word comes once, in lower case, and without a plural's "s".
fn keywords(title: Str) -> List<Text> {
  var spaced = "", found = List<Text>()
  for letter in text_search.fold(title).chars {
    spaced.push_char(if letter is '!'..='/' | ':'..='?' { ' ' } else { letter })
  }

  for word in spaced.words() {
    if word.char_count() < 3 or common_words.has(word) { continue }
    stem = word.strip_suffix("s") else word
    if not found.has(stem) { found.push(stem) }
  }

  found
}

expect shared_words("Supporter maps", "Map of supporters, by postcode") == 2
expect shared_words("A tool for the café", "CAFE rota") == 1
expect shared_words("A tool for the shop", "The tool for us") == 0
expect shared_words("Map, map, map", "Map") == 1
expect shared_words("", "Map") == 0
