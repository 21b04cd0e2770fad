// Reading what the player types. This goes by key words, so that most ways of saying a thing work.
import ./amends { Kindness }
import ./arms { Arm }
import ./bidding { Call, Job, Tone }
import ./cabin { Chore, Lever, Thing }

part wishes/words
part wishes/sentences
part wishes/questions
part wishes/ruling_out
part wishes/reliefs
part wishes/naps

// A wish is for the arms to act on, and may take time.
pub type Wish =
  | job(Job)
  | set_road(Call?)
  | relieve(Holder, Call?)
  | answer_door(Call?)
  | be_kind(Kindness, Arm)
  | nap(Arm)
  | wait

// Which arm is to be relieved of its lever.
pub type Holder = named(Arm) | of(Lever) | named_on(Arm, Lever) | longest_serving

// A question is answered at once.
pub type Question = help | look | cast | about(Arm) | grievances | why | who(Job) | week

pub type Request = wish(Wish) | question(Question)

pub type Confusion =
  | unknown_words
  | negative
  | too_many_names
  | no_name
  | meddling
  | unanswerable
  | mentions_quitting

// The first row with a matching phrase wins. A phrase's words may come in any order.
const chore_phrases: List<(Chore, List<Text>)> = [
  (:wash, ["wash", "washing", "rinse", "clean mug", "clean cup", "dishes"]),
  (:fill, ["fill", "refill", "water"]),
  (:show, ["show", "inspection"]),
  (:serve, ["serve", "serving", "pour", "give tea", "offer tea", "bring tea", "give mug"]),
  (:brew, ["tea", "brew", "kettle", "cuppa"]),
  (:stoke, ["stoke", "stove", "coal", "fire", "shovel"]),
  (:feed, ["cat", "cats", "sardines"]),
  (:mop, ["mop", "mopping", "floor", "puddle"]),
  (:log, ["log", "register", "write", "paperwork", "record"]),
  (:bell, ["bell", "accept"]),
  (:gates, ["gates", "gate", "crossing"]),
  (:points, ["points", "point"]),
  (:signal, ["signal", "signals"]),
  (:token, ["token"]),
  (:wave, ["wave", "waving", "flag"]),
  (:sign, ["sign", "signing", "parcel"]),
  (:chat, ["chat", "talk", "gossip", "listen"]),
]

const kindness_phrases: List<(Kindness, List<Text>)> = [
  (:apology, ["sorry", "apologise", "apologize", "apologies", "apology"]),
  (:shrimp, ["shrimp", "shrimps", "treat", "bribe"]),
  (:thanks, ["thank", "thanks", "praise", "well done", "good work", "good job"]),
]

const visitor_words: List<Text> = [
  "door", "visitor", "postwoman", "vicar", "tench", "boy", "ganger", "inspector", "farmer",
]

const road_words: List<Text> = ["road", "lever", "levers", "train"]
const farewells: List<Text> = ["quit", "exit", "bye", "goodbye"]

// Nothing is saved, so quitting takes a line to itself.
pub fn is_quit(line: Str) -> Bool {
  typed = line.trim().lower_ascii()
  word = typed.strip_suffix(".") else typed.trim_suffix("!")
  farewells.has(word.trim())
}

// A line may hold several requests. If any part of it is unclear, none of it is acted on.
pub fn parse(line: Str) -> List<Request> {
  typed = sentences(line)
  parts = clauses(typed)
  {
    for sentence in typed { check_across_clauses(sentence) }
    parts.map(part => understand(part))
  } catch confusion {
    // Whatever else is unclear, a head that may want to go home is told how.
    is_leaving = parts.any(part => mentions_quitting(without_awaited(part.words)))
    fail if is_leaving { Confusion.mentions_quitting } else { confusion }
  }
}

// Refuses what would be misread a clause at a time.
fn check_across_clauses(sentence: Sentence) {
  if sentence.is_question() { return }
  if sentence.leaves_alone() { fail Confusion.negative }
  if sentence.has_added_name() { fail Confusion.too_many_names }
}

fn understand(part: Clause) -> Request {
  // A question is never taken for a wish.
  claim if succeeds and part.is_question { result is :question(_) }

  var words = without_awaited(part.words)
  if part.is_question and find_side_by_side(words, "show me") is some(at) {
    words.remove(at)  // This isn't the "show" of "show the register".
  }

  request = parse_clause(Clause { words, is_question: part.is_question })
  if part.is_question and request is not :question(_) { fail Confusion.unanswerable }
  request
}

// "Wave goodbye" and "quit stoking the stove" are about jobs, and not about the game.
fn mentions_quitting(words: Words) -> Bool {
  has_any_word(words, farewells) and not names_a_job(words)
}

// What's waited for, as in "wait for the train", isn't wished for.
fn without_awaited(words: Words) -> Words {
  for at in 1..words.size {
    if words[at - 1] == "wait" and words[at] is "for" | "until" | "till" { return words[..at] }
  }

  words
}

fn chore_in(words: Words) -> Chore? {
  chore_phrases.first_where(row => has_phrase_in_any_order(words, row.1)).map(row => row.0)
}

fn lever_named(word: Str) -> Lever? { chore_in([word])?.lever() }

fn names_a_job(words: Words) -> Bool {
  chore_in(words) is not none
    or has_any_word(words, road_words)
    or has_any_word(words, visitor_words)
}

fn names_something(words: Words) -> Bool {
  chore_in(words) is not none
    or words.any(word => word == "train" or Thing.from_name(word) is not none)
    or has_any_word(words, visitor_words + ["tin"])
}

fn parse_clause(clause: Clause) -> Request {
  Clause { words, is_question } = clause
  if has_any_word(words, ["why", "explain"]) { return :question(:why) }
  if is_negative(words) and not is_question { fail Confusion.negative }

  names = names_in(words)
  if has_any_word(words, ["look", "where", "wheres", "examine"]) and names.is_empty() {
    return :question(:look)
  }

  if kindness_phrases.first_where(row => has_phrase_in_any_order(words, row.1))
      is some((kindness, _)) {
    call = call_to(names, words) else fail Confusion.no_name
    return :wish(:be_kind(kindness, call.arm))
  }

  mentioned = chore_in(words)
  if relief_in(words) is some(wish) { return :wish(wish) }
  if nap_in(clause) is some(wish) { return :wish(wish) }
  if is_meddling(words) { fail Confusion.meddling }

  if mentioned is some(chore) {
    if undoes_a_job(words) and not is_question { fail Confusion.negative }
    job = Job { chore, call: call_to(names, words) }
    return if words.has("who") { :question(:who(job)) } else { :wish(:job(job)) }
  }

  if has_any_word(words, road_words) { return :wish(:set_road(call_to(names, words))) }
  if has_any_word(words, visitor_words) { return :wish(:answer_door(call_to(names, words))) }
  if mentions_quitting(words) { fail Confusion.mentions_quitting }
  if command_in(words) is some(request) { return request }
  if has_any_word(words, ["grievances", "grudges", "complaints"]) { return :question(:grievances) }
  if has_any_word(words, ["week", "marks", "votes", "vote"]) { return :question(:week) }
  if has_any_word(words, ["arms", "cast", "who"]) { return :question(:cast) }
  fail Confusion.unknown_words
}

// Whether the head is telling the arms to carry or let go of a thing, which they see to themselves.
// The token is handed over as a job, and it's the train that does the passing in "let the train
// pass".
fn is_meddling(words: Words) -> Bool {
  is_carrying = has_phrase_in_any_order(words, ["pass", "fetch", "drop", "put down", "pick up"])
    or (is_letting_go(words) and chore_in(words) != :token)
  is_carrying and not words.has("train")
}

fn command_in(words: Words) -> Request? {
  if has_any_word(words, ["help", "commands"]) { return :question(:help) }
  if names_in(words) is [arm] and is_about(words) { return :question(:about(arm)) }
  if has_any_word(words, ["l", "cabin", "status"]) { return :question(:look) }
  if has_any_word(words, ["wait", "z", "nothing"]) or speaks_of_resting(words) {
    return :wish(:wait)
  }

  none
}

fn is_about(words: Words) -> Bool {
  words.all(word => is_address(word))
    or has_any_word(words, ["about", "who", "how", "look", "examine", "x", "grudges", "grievances"])
}

fn call_to(names: [Arm], words: Words) -> Call? {
  if names.size > 1 { fail Confusion.too_many_names }
  is_order = has_any_word(words, ["must", "insist", "order", "force", "now"])
  Call { arm: try names.first(), tone: if is_order { Tone.ordered } else { Tone.asked } }
}
