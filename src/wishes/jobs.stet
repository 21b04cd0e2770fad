// Reading a wish for a job, by its key words.
part of wishes

// The first row with a matching phrase wins. A phrase's words may come in any order.
const chore_phrases: List<(Chore, List<Text>)> = [
  (:wash, ["wash", "washing", "rinse", "clean mug", "clean cup", "dishes"]),
  (:fill, ["fill", "refill", "water"]),
  (:show, ["show", "inspection"]),
  (:serve, ["serve", "serving", "pour", "give tea", "offer tea", "bring tea", "give mug"]),
  (:brew, ["tea", "brew", "kettle", "cuppa"]),
  (:stoke, ["stoke", "stove", "coal", "fire", "shovel"]),
  (:feed, ["cat", "cats", "sardines"]),
  (:mop, ["mop", "mopping", "floor", "puddle"]),
  (:log, ["log", "register", "write", "paperwork", "record"]),
  (:bell, ["bell", "accept"]),
  (:gates, ["gates", "gate", "crossing"]),
  (:points, ["points", "point"]),
  (:signal, ["signal", "signals"]),
  (:token, ["token"]),
  (:wave, ["wave", "waving", "flag"]),
  (:sign, ["sign", "signing", "parcel"]),
  (:chat, ["chat", "talk", "gossip", "listen"]),
]

const road_words: List<Text> = ["road", "lever", "levers", "train"]

const visitor_words: List<Text> = [
  "door", "visitor", "postwoman", "vicar", "tench", "boy", "ganger", "inspector", "farmer",
]

// A chore's own key word wins over the road's, and the road's over a visitor's.
fn job_in(clause: Clause) -> Request? {
  words = clause.words
  if chore_in(words) is some(chore) {
    if undoes_a_job(words) and not clause.is_question { fail Confusion.negative }
    job = Job { chore, call: call_in(words) }
    return if words.has("who") { :question(:who(job)) } else { :wish(:job(job)) }
  }

  if has_any_word(words, road_words) { return :wish(:set_road(call_in(words))) }
  if has_any_word(words, visitor_words) { return :wish(:answer_door(call_in(words))) }
  none
}

// Whether the arms are being told to carry or let go of a thing, which they see to themselves.
// "Hand over the token" and "let the train pass" are jobs.
fn is_meddling(words: Words) -> Bool {
  is_carrying = has_phrase_in_any_order(words, ["pass", "fetch", "drop", "put down", "pick up"])
    or (is_letting_go(words) and chore_in(words) != :token)
  is_carrying and not words.has("train")
}

fn chore_in(words: Words) -> Chore? {
  chore_phrases.first_where(row => has_phrase_in_any_order(words, row.1)).map(row => row.0)
}

fn lever_named(word: Str) -> Lever? {
  (chore, _) = try chore_phrases.first_where(row => row.1.has(word))
  chore.lever()
}

fn names_a_job(words: Words) -> Bool {
  chore_in(words) is not none
    or has_any_word(words, road_words)
    or has_any_word(words, visitor_words)
}

fn names_something(words: Words) -> Bool {
  chore_in(words) is not none
    or words.any(word => word == "train" or Thing.from_name(word) is not none)
    or has_any_word(words, visitor_words + ["tin"])
}
