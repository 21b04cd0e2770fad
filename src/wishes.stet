// Reading what the player types. This goes by key words, so that most ways of saying a thing work.
//
// `parse` splits a line into sentences, and those into clauses. Each clause is one request, which
// `first_reading` chooses. The parts in wishes/ each know one kind of wording.
import ./amends { Kindness }
import ./arms { Arm }
import ./bidding { Call, Job, Tone }
import ./cabin { Chore, Lever, Thing }

part wishes/words
part wishes/sentences
part wishes/questions
part wishes/ruling_out
part wishes/reliefs
part wishes/naps
part wishes/jobs

// A wish is for the arms to act on, and may take time.
pub type Wish =
  | job(Job)
  | set_road(Call?)
  | relieve(Holder, Call?)
  | answer_door(Call?)
  | be_kind(Kindness, Arm)
  | nap(Arm)
  | wait

// Which arm is to be relieved of its lever.
pub type Holder = named(Arm) | of(Lever) | named_on(Arm, Lever) | longest_serving

// A question is answered at once.
pub type Question = help | look | cast | about(Arm) | grievances | why | who(Job) | week

pub type Request = wish(Wish) | question(Question)

pub type Confusion =
  | unknown_words
  | negative
  | too_many_names
  | no_name
  | meddling
  | unanswerable
  | mentions_quitting

const farewells: List<Text> = ["quit", "exit", "bye", "goodbye"]

// Nothing is saved, so quitting takes a line to itself.
pub fn is_quit(line: Str) -> Bool {
  typed = line.trim().lower_ascii()
  word = typed.strip_suffix(".") else typed.trim_suffix("!")
  farewells.has(word.trim())
}

// A line may hold several requests. If any part of it is unclear, none of it is acted on.
pub fn parse(line: Str) -> List<Request> {
  typed = sentences(line)
  found = clauses(typed)
  {
    for sentence in typed { check_across_clauses(sentence) }
    found.map(clause => understand(clause))
  } catch confusion {
    // Whatever else is unclear, a head that may want to go home is told how.
    is_leaving = found.any(clause => mentions_quitting(without_awaited(clause.words)))
    fail if is_leaving { Confusion.mentions_quitting } else { confusion }
  }
}

// Refuses what would be misread a clause at a time.
fn check_across_clauses(sentence: Sentence) {
  if sentence.is_question() { return }
  if sentence.leaves_alone() { fail Confusion.negative }
  if sentence.has_added_name() { fail Confusion.too_many_names }
}

fn understand(clause: Clause) -> Request {
  // A question is never taken for a wish.
  claim if succeeds and clause.is_question { result is :question(_) }

  var words = without_awaited(clause.words)
  if clause.is_question and find_side_by_side(words, "show me") is some(at) {
    words.remove(at)  // This isn't the "show" of "show the register".
  }

  request = first_reading(Clause { words, is_question: clause.is_question })
  if clause.is_question and request is not :question(_) { fail Confusion.unanswerable }
  request
}

// A clause often has the key words of several readings, and the first that fits wins. So the order
// of these lines is a rule of the game: "thanks for the tea, Beryl" is a kindness only because
// kindnesses come before jobs. A reading that fits may also refuse the clause, by failing.
fn first_reading(clause: Clause) -> Request {
  words = clause.words
  if has_any_word(words, ["why", "explain"]) { return :question(:why) }
  if not clause.is_question and is_negative(words) { fail Confusion.negative }
  if is_looking_round(words) { return :question(:look) }

  if kindness_in(words) is some(wish) { return :wish(wish) }
  if relief_in(words) is some(wish) { return :wish(wish) }
  if nap_in(clause) is some(wish) { return :wish(wish) }
  if is_meddling(words) { fail Confusion.meddling }
  if job_in(clause) is some(request) { return request }

  if mentions_quitting(words) { fail Confusion.mentions_quitting }
  if command_in(words) is some(request) { return request }
  :question(overview_in(words) else fail Confusion.unknown_words)
}

// What's waited for, as in "wait for the train", isn't wished for.
fn without_awaited(words: Words) -> Words {
  for at in 1..words.size {
    if words[at - 1] == "wait" and words[at] is "for" | "until" | "till" { return words[..at] }
  }

  words
}

// With a name, "look" asks about that arm.
fn is_looking_round(words: Words) -> Bool {
  has_any_word(words, ["look", "where", "wheres", "examine"]) and not has_name(words)
}

// The first row with a matching phrase wins.
const kindness_phrases: List<(Kindness, List<Text>)> = [
  (:apology, ["sorry", "apologise", "apologize", "apologies", "apology"]),
  (:shrimp, ["shrimp", "shrimps", "treat", "bribe"]),
  (:thanks, ["thank", "thanks", "praise", "well done", "good work", "good job"]),
]

fn kindness_in(words: Words) -> Wish? {
  (kindness, _) = try kindness_phrases.first_where(row => has_phrase_in_any_order(words, row.1))
  call = call_in(words) else fail Confusion.no_name
  :be_kind(kindness, call.arm)
}

// "Wave goodbye" and "quit stoking the stove" are about jobs, and not about the game.
fn mentions_quitting(words: Words) -> Bool {
  has_any_word(words, farewells) and not names_a_job(words)
}

// The first that fits wins.
fn command_in(words: Words) -> Request? {
  if has_any_word(words, ["help", "commands"]) { return :question(:help) }
  if names_in(words) is [arm] and is_about_the_arm(words) { return :question(:about(arm)) }
  if has_any_word(words, ["l", "cabin", "status"]) { return :question(:look) }
  is_wait = has_any_word(words, ["wait", "z", "nothing"]) or speaks_of_resting(words)
  if is_wait { :wish(:wait) } else { none }
}

fn is_about_the_arm(words: Words) -> Bool {
  words.all(word => is_address(word))
    or has_any_word(words, ["about", "who", "how", "look", "examine", "x", "grudges", "grievances"])
}

// A question about all the arms, or the week. The first that fits wins.
fn overview_in(words: Words) -> Question? {
  if has_any_word(words, ["grievances", "grudges", "complaints"]) { return :grievances }
  if has_any_word(words, ["week", "marks", "votes", "vote"]) { return :week }
  if has_any_word(words, ["arms", "cast", "who"]) { return :cast }
  none
}
