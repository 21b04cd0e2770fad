// The words of a line, and how key words, phrases and names are found among them.
part of wishes

type Words = List<Text>

// Apostrophes are dropped, except from a name.
fn words_of(piece: Str) -> Words {
  var words = Words()
  for typed in piece.replace("’", "'").split_in(ascii_set(" \t-\"()")) {
    word: Text = if is_owner(typed) { typed } else { typed.replace("'", "") }
    if not word.is_empty() { words.push(word) }
  }

  words
}

fn has_any_word(words: [Text], keys: [Text]) -> Bool { keys.any(key => words.has(key)) }

// Whether all the words of any of these phrases are there, as "put down" is in "put the mop down".
fn has_phrase_in_any_order(words: [Text], phrases: [Text]) -> Bool {
  phrases.any(phrase => phrase.words().all(word => words.has(word)))
}

fn has_phrase_side_by_side(words: [Text], phrases: [Text]) -> Bool {
  phrases.any(phrase => find_side_by_side(words, phrase) is not none)
}

// Where the two words of a phrase first come together, in their order.
fn find_side_by_side(words: [Text], phrase: Str) -> Int? {
  (first, second) = phrase.cut(' ')
  for at in 1..words.size {
    if words[at - 1] == first and second == words[at][..] { return at - 1 }
  }

  none
}

fn skipping(words: [Text], is_skipped: fn(Str) -> Bool) -> [Text] {
  start = words.find_where(word => not is_skipped(word)) else words.size
  words[start..]
}

// A bare apostrophe may be a closing quotation mark, so "Gus'" counts as a name.
fn arm_named(word: Str) -> Arm? { Arm.from_name(word.trim_suffix("'")) }

// The arm in "Gus's" or "Gus'".
fn owner_named(word: Str) -> Arm? {
  Arm.from_name(try (word.strip_suffix("'s") else word.strip_suffix("'")))
}

fn names_in(words: [Text]) -> List<Arm> { words.filter_map(word => arm_named(word)) }

fn has_name(words: [Text]) -> Bool { words.any(word => arm_named(word) is not none) }

fn is_owner(word: Str) -> Bool { owner_named(word) is not none }

fn is_address(word: Str) -> Bool {
  arm_named(word) is not none or word is "please" | "now" | "oh" | "i" | "insist" | "the" | ","
}

// The arm that's asked or ordered, if any. In a relief, that's never the holder.
fn call_in(words: [Text], holder: Arm? = none) -> Call? {
  names = names_in(words).filter(arm => arm != holder)
  if names.size > 1 { fail Confusion.too_many_names }
  arm = try names.first()
  is_order = has_any_word(words, ["must", "insist", "order", "force", "now"])
  Call { arm, tone: if is_order { Tone.ordered } else { Tone.asked } }
}
