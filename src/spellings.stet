// Finds the allergens' words and phrases by their spelling, which is their keys run together with
// no hyphens. That's the same however a supplier splits them.

pub type Spellings { entries: Map<Text, Entry>, pub readonly max_size: Size }

// What has one spelling: perhaps a word of some phrase, and any number of whole phrases.
data Entry { is_word: Bool = false, phrases: List<List<Text>> = [] }

pub fn Spellings.new() -> Spellings { Spellings { entries: Map(), max_size: 0 } }

pub fn Spellings.add(edit self, phrase: [Text]) {
  for word in phrase { @entries.get_or_insert(word, Entry {}).is_word = true }
  spelling = phrase.filter(key => key != "-").join("")
  @max_size = max(@max_size, spelling.size)
  @entries.get_or_insert(spelling, Entry {}).phrases.push_unique(phrase)
}

pub fn Spellings.has_word(self, spelling: Str) -> Bool {
  @entries.get(spelling) is some(entry) and entry.is_word
}

pub fn Spellings.phrases(self, spelling: Str) -> [List<Text>] {
  entry = @entries.get(spelling) else return []
  entry.phrases
}
