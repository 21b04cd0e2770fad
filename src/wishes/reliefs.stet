// Reading a relief: whose lever is to change hands, which lever, and who is asked to take it.
part of wishes

// How a relief is put, which says where its holder may be found.
type Wording =
  | relieve               // "Relieve Gus", or "take over from Gus".
  | hand_over(verb: Int)  // "Gus, let go", or "hand over to Hilda". It has its verb's position.
  | take_over
  | take  // This is a relief only with a marked holder, since "take the signal" is a job.

// The arms that a relief gives as its holder. It's unclear unless they're all the same.
type Holders {
  marked: List<Arm>,  // By a possessive, "from" or "for", whatever the wording.
  implied: Arm?,      // By the wording.
}

// A name that comes after one of these doesn't belong to an earlier "from" or "for".
const phrase_ends: List<Text> = [",", "to", "me", "now", "bit", "while", "moment", "minutes"]

fn relief_in(words: Words) -> Wish? {
  lever = words.filter_map(word => lever_named(word)).first()
  is_of_lever = lever is not none or has_any_word(words, ["lever", "levers", "relieve"])
  wording = try wording_of(words, lever, is_of_lever)
  holders = find_holders(words, wording)
  if wording == :take and holders.marked.is_empty() { return none }
  if not is_of_lever and is_of_something_else(words, holders) { return none }

  holder = holders.implied else holders.marked.first()
  if holders.marked.any(arm => arm != holder) { fail Confusion.too_many_names }

  whom: Holder = match (holder, lever) {
    (some(arm), some(held)) => :named_on(arm, held)
    (some(arm), none) => :named(arm)
    (none, some(held)) => :of(held)
    (none, none) => :longest_serving
  }

  :relieve(whom, call_in(words, holder))
}

// The first wording that fits wins.
fn wording_of(words: Words, lever: Lever?, is_of_lever: Bool) -> Wording? {
  takes_from = lever is not none and has_phrase_in_any_order(words, ["take from"])
  if takes_from or has_phrase_in_any_order(words, ["relieve", "over from"]) { return :relieve }

  if is_letting_go(words) or (is_of_lever and words.has("drop")) {
    verbs = [find_go(words), words.find_where(word => word is "hand" | "release" | "drop")]
    return :hand_over(verbs.filter_map(at => at).min() else panic("a verb was just found"))
  }

  if has_phrase_in_any_order(words, ["take over"]) { return :take_over }
  if is_of_lever and words.has("take") { :take } else { none }
}

fn is_letting_go(words: Words) -> Bool {
  (words.has("let") and find_go(words) is not none)
    or has_phrase_in_any_order(words, ["hand over", "release"])
}

// Finds the first "go" that could be that of "let go", which one in "go to sleep" can't.
fn find_go(words: Words) -> Int? {
  start = find_going_to_sleep(words).map(at => at + 1) else 0
  words[start..].find("go").map(at => start + at)
}

// "Hand over the token" isn't a relief. "Take over from Gus before the train comes" is one, since
// it isn't the train that's taken over.
fn is_of_something_else(words: Words, holders: Holders) -> Bool {
  is_from_holder = words.has("over") and not holders.marked.is_empty()
  names_something(words.filter(word => word != "train" or not is_from_holder))
}

fn find_holders(words: Words, wording: Wording) -> Holders {
  // A possessive marks one, as in "Gus's". Just before the lever, "Admirals" needs no apostrophe.
  var marked = words.filter_map(word => owner_named(word))
  if words.find_where(word => word == "lever" or lever_named(word) is not none) is some(at)
      and words[..at].last()?.strip_suffix("s") is some(name)
      and Arm.from_name(name) is some(arm) {
    marked.push(arm)
  }

  // So does "from" or "for", as in "for poor Gus", but not in "for a bit, Gus".
  for phrase in words.split_where(word => word is "from" | "for")[1..] {
    end = phrase.find_where(word => phrase_ends.has(word)) else phrase.size
    if next_arm(phrase[..end]) is some(arm) { marked.push(arm) }
  }

  implied: Arm? = match wording {
    // It's the arm that follows "relieve" or "from".
    :relieve => next_arm(onward(words, ["relieve", "from"])) else next_arm(onward(words, ["from"]))

    // With none marked, it's the first arm that isn't the one after "to".
    :hand_over(verb) if marked.is_empty() => {
      taker = next_arm(onward(words[verb..], ["to"]))
      names_in(words).first_where(arm => arm != taker)
    }

    :hand_over(_) | :take_over | :take => none
  }

  Holders { marked, implied }
}

// The first arm in these words, unless a lever is named sooner.
fn next_arm(words: [Text]) -> Arm? {
  for word in words {
    if lever_named(word) is not none { return none }
    if (arm_named(word) else owner_named(word)) is some(arm) { return arm }
  }

  none
}

// The words from the first of these keys on, or none of them if it has no key.
fn onward(words: [Text], keys: [Text]) -> [Text] { skipping(words, word => not keys.has(word)) }
