// Splitting a line into sentences, and those into clauses.
part of wishes

type Sentence { words: Words, has_question_mark: Bool = false }

// A part of a line, which is taken as one request.
type Clause { words: Words, is_question: Bool }

// A semicolon ends a sentence too. A comma is kept, as a word.
fn sentences(line: Str) -> List<Sentence> {
  var found = List<Sentence>()
  spaced = line.lower_ascii().replace(":", ",").replace(",", " , ").replace("&", " and ")
  for piece in spaced.replace("?", "?.").split_in(ascii_set(";.!")) {
    words = words_of(piece.trim_suffix("?"))
    if not words.is_empty() { found.push(Sentence { words }) }
    if piece.ends_with("?") and edit found.last() is some(last) { last.has_question_mark = true }
  }

  found
}

// Splits each sentence at every "and", "then" and comma. A piece that only addresses an arm, as in
// "Beryl, make tea" or "make tea, Beryl", is joined to a neighbor, with no "and", "then" or stop
// between them if it can.
fn clauses(sentences: [Sentence]) -> List<Clause> {
  var joined = List<Clause>(), address = Words()
  for sentence in sentences {
    is_question = sentence.is_question()
    for stretch in sentence.words.split_where(word => word is "and" | "then") {
      earlier = joined.size
      for words in stretch.split_where(word => word == ",") {
        if not words.is_empty() { address.append(words + [","]) }
        if words.all(word => is_address(word)) { continue }
        joined.push(Clause {
          words: replace(edit address, []),
          is_question: is_question or opens_question(words),
        })
      }

      // "Gus!" by itself leads into what comes next, but "I insist." belongs to what came before.
      leads_on = joined.is_empty() or (joined.size == earlier and has_name(address))
      if not leads_on and edit joined.last() is some(last) {
        last.words.append(replace(edit address, []))
      }
    }

    // No name leads on from a question into the next sentence.
    if is_question and edit joined.last() is some(last) {
      last.words.append(replace(edit address, []))
    }
  }

  if address.is_empty() { return joined }
  edit last = joined.last() else return [Clause { words: address, is_question: false }]
  last.words.append(address)
  joined
}

fn is_joint(word: Str) -> Bool { word is "and" | "then" | "," }

// Whether an "and" gives a wish a second arm, which `clauses` would hand to the next wish.
fn Sentence.has_added_name(self) -> Bool {
  pieces = @words.filter(word => word != ",").split_where(word => word == "and")
  for at in 1..pieces.size {
    added = pieces[at].split_where(word => word == "then").first_where(next => not next.is_empty())
    if added is some(next) and adds_a_name(pieces[at - 1], next) { return true }
  }

  false
}

// Whether what follows an "and" is only a second arm for the wish before it. That's so in "thank
// Clive and Gus", "thank Clive and Gus for the tea" and "take over Gus's and Admiral's levers".
fn adds_a_name(wish: [Text], added: [Text]) -> Bool {
  if wish is [.., last] and added is [first, ..] and is_owner(last) and is_owner(first) {
    return true
  }

  address = added[..(added.find_where(word => not is_address(word)) else added.size)]
  ending = wish[(wish.find_last_where(word => not is_address(word)) else 0)..]
  is_wishless = added[address.size..] is [] | ["too"] | ["as", "well"] | ["for", ..]
  has_name(ending) and has_name(address) and is_wishless
}
