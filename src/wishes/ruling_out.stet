// Spotting a wish for something not to be done. It has the key words of what it rules out, so it's
// refused, or else the arms would do just that. A question rules nothing out.
//
// There are three ways to put one, and each counts over a different stretch:
// - `leaves_alone` refuses a whole sentence, since it can run across an "and".
// - `is_negative` refuses a clause, whatever that would otherwise have wished for.
// - `undoes_a_job` refuses only a job, so an arm can still be thanked for opening the gates.
part of wishes

fn Sentence.leaves_alone(self) -> Bool {
  @words.find("leave") is some(at) and @words[at..].has("alone")
}

const negatives: List<Text> = [
  "not", "no", "never", "nobody", "cannot", "stop", "ignore", "forget", "skip", "without", "except",
  "avoid", "quit",
]

fn is_negative(words: Words) -> Bool {
  // Some phrases count only side by side, since "a cup of tea instead" is a wish.
  bare = words.filter(word => word is not "else" | "more" | "at" | "all")
  has_any_word(words, negatives)
    or words.any(word => is_contracted_negative(word))
    or has_phrase_in_any_order(words, ["anyone but", "anybody but", "other than"])
    or has_phrase_side_by_side(bare, ["nothing about", "instead of", "someone but", "somebody but"])
}

// Apostrophes have been dropped by now, so the stem is what tells "cant" from "want".
fn is_contracted_negative(word: Str) -> Bool {
  stem = word.strip_suffix("nt") else return false
  stem is "do" | "does" | "did" | "is" | "are" | "was" | "were" | "has" | "have"
    or stem is "must" | "should" | "need" | "could" | "would" | "ca" | "wo" | "sha"
}

fn undoes_a_job(words: Words) -> Bool { opens_the_gates(words) or puts_out_the_fire(words) }

// The first verb decides, so "shut the open gates" doesn't open them.
fn opens_the_gates(words: Words) -> Bool {
  verb = words.first_where(word => word is "open" | "opening" | "reopen" | "close" | "shut")
  verb is some("open" | "opening" | "reopen") and words.any(word => lever_named(word) == :gates)
}

fn puts_out_the_fire(words: Words) -> Bool {
  puts_out = has_any_word(words, ["put", "putting"])
    and has_phrase_side_by_side(words, ["put out", "putting out", "fire out", "stove out"])
  (puts_out or has_any_word(words, ["douse", "extinguish"]))
    and has_any_word(words, ["fire", "stove"])
}
