// Reading a nap.
part of wishes

// Returns none if the clause asks for no nap, or if the nap gives way to a later reading.
fn nap_in(clause: Clause) -> Wish? {
  words = clause.words
  if clause.is_question or not asks_for_nap(words) { return none }
  if is_meddling(words) and not is_dropping_off(words) { return none }
  if names_a_job(words) { fail Confusion.unknown_words }
  if call_in(words) is some(call) { return :nap(call.arm) }

  // With no name, "help me sleep" is still "help".
  if mentions_quitting(words) or command_in(words) is not none { return none }
  fail Confusion.no_name
}

// "Rest" by itself needs a name, since without one it's a wait.
fn asks_for_nap(words: Words) -> Bool {
  has_any_word(words, ["nap", "sleep"])
    or find_going_to_sleep(words) is not none
    or (speaks_of_resting(words) and has_name(words))
}

// "Gus, drop off" is about falling asleep, unless there's something to drop.
fn is_dropping_off(words: Words) -> Bool {
  has_phrase_in_any_order(words, ["drop off"]) and has_name(words) and not names_something(words)
}

// Finds the "go" of "let Gus go to sleep", which isn't that of "let go".
fn find_going_to_sleep(words: Words) -> Int? {
  if not words.has("let") or has_phrase_side_by_side(words, ["let go"]) { return none }
  at = try words.find("go")
  bound_for = skipping(words[at + 1..], word => word is "to" | "for" | "a" | "back" | "off")
  if bound_for is ["rest" | "nap" | "sleep", ..] { at } else { none }
}

// "The rest" is what's left over.
fn speaks_of_resting(words: Words) -> Bool {
  for at, word in words {
    if word == "rest" and words[..at].last() != "the" { return true }
  }

  false
}
