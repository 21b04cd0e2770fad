// Telling a question from a wish.
part of wishes

const modals: List<Text> = ["can", "could", "would", "will"]
const anyone: List<Text> = ["you", "someone", "somebody", "anyone", "anybody"]

fn Sentence.is_question(self) -> Bool {
  phrases = @words.split_where(word => is_joint(word))
  first = phrases.first_where(words => not words.all(word => is_address(word))) else return false
  opens_question(first)
    or (@has_question_mark and not opens_request(@words.filter(word => not is_joint(word))))
}

fn opens_question(words: [Text]) -> Bool {
  if has_phrase_in_any_order(words, ["who", "whos", "why", "explain", "can reach"]) { return true }

  // "Could you tell me" asks for no more than "tell me" does.
  bare = skipping(words, word => is_address(word) or modals.has(word) or anyone.has(word))
  if bare is ["tell" | "show", "me", ..] { return true }

  match skipping(words, word => is_address(word)) {
    ["what" | "how", "about", ..] => false
    ["do" | "have", "i" | "we" | "you", ..] | ["am", "i", ..] => true
    ["what" | "whats" | "how" | "hows" | "when" | "where" | "wheres" | "which", ..] => true
    ["should" | "is" | "are" | "was" | "were" | "does" | "did" | "has", ..] => true
    else => false
  }
}

// "Could somebody make tea?" and "how about tea?" are wishes, in spite of their question marks.
fn opens_request(words: [Text]) -> Bool {
  match skipping(words, word => is_address(word) and word != "please") {
    ["please", ..] | ["how" | "what", "about", ..] => true
    [verb, "i", "have", ..] => modals.has(verb)
    [verb, subject, ..] =>
      modals.has(verb) and (anyone.has(subject) or Arm.from_name(subject) is not none)
    else => false
  }
}
