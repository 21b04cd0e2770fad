// The dialogue, which is read from the files in script/ when the game is built.
//
// A line such as "[accepts]" names a cue, and "[loves bell]" a cue and its topic. Each line after
// it, such as "Gus: Mm.", begins an exchange that Gus may start on that cue. Indented lines carry
// the exchange on. In any of them, $job, $other and $thing are filled in.
import random { Rng }
import ./arms { Arm }

// An open cue is for any arm to take up. The others are given to one arm.
pub table Cue | is_open: Bool = false {
  loves     // Its topic is a chore.
  dislikes  // So is this one's.
  offers
  accepts
  gives_in
  flattered
  obeys
  pipped
  tired
  too_far
  asleep
  busy
  tied
  passes
  hands_over
  proposes
  agrees
  repays
  aches
  botches
  wronged
  resents
  rakes_up  // The arm has old scores.
  snubs
  forgives
  blameless
  too_soon
  thanked
  suspicious
  eats
  drops_off
  wakes
  votes_for
  votes_unappeased    // The arm has an open grievance.
  votes_fed_up        // It has forgiven too many this week.
  ending      | true  // Its topic is an ending.
  story       | true  // Its topic is a trouble and the time.
  train       | true  // Its topic is a service.
  idle        | true
  puzzled     | true
}

pub data Speech { speaker: Arm, words: Text }

type Exchange = List<Speech>

// An open cue has no arm, and most cues have no topic.
pub data Prompt { cue: Cue, arm: Arm? = none, topic: Text = "" }

const files: [(Str, Str)] = embed "script/"
const exchanges = read_script(files.map(file => file.1).join("\n"))

fn read_script(source: Str) -> Map<Prompt, List<Exchange>> {
  var script = Map<Prompt, List<Exchange>>(), prompt = Prompt { cue: :accepts }
  for line in source.lines() {
    if line.is_blank() { continue }
    if line.starts_with("[") {
      (cue, topic) = line.trim_prefix("[").trim_suffix("]").cut(' ')
      prompt.cue = Cue.from_name(cue) else panic("no such cue: {line}")
      prompt.topic = topic else ""
    } else if line.starts_with(" ") {
      edit choices = script[prompt]
      choices[choices.size - 1].push(read_speech(line))
    } else {
      speech = read_speech(line)
      prompt.arm = if prompt.cue.is_open { none } else { speech.speaker }
      script.get_or_insert(prompt, []).push([speech])
    }
  }

  script
}

fn read_speech(line: Str) -> Speech {
  (name, some(words)) = line.trim().cut(':') else panic("no speaker: {line}")
  speaker = Arm.from_name(name.lower_ascii()) else panic("no such arm: {line}")
  Speech { speaker, words: words.trim() }
}

// Deals out exchanges so that none comes round again until the others for its prompt have.
pub type Prompter { next: Map<Prompt, Int> = Map() }

pub fn Prompter.new() -> Prompter { Prompter {} }

pub fn Prompter.deal(edit self, prompt: Prompt, edit rng: Rng) -> List<Speech> {
  choices = exchanges.get(prompt) else panic("the script has nothing for {prompt}")
  at = @next.get(prompt) else rng.below(choices.size)
  @next[prompt] = (at + 1) % choices.size
  choices[at]
}
