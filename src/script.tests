import ./arms { liking, reaches }
import ./cabin { Chore }
import ./probation { Ending }
import ./railway { Service }
import ./troubles { Trouble }

const half_hours = ["09:00", "09:30", "10:00", "10:30", "11:00", "11:30"]

// The topics on which the narrator may give this cue to this arm.
fn topics(cue: Cue, arm: Arm) -> List<Text> {
  match cue {
    :loves | :dislikes =>
      Chore.all.filter(chore => liking(arm, chore).name == cue.name).map(chore => "{chore.name}")
    :train => Service.all.map(service => "{service.name}")
    :ending => Ending.all.map(ending => "{ending.name}")
    :story => Trouble.all.flat_map(trouble => half_hours.map(time => "{trouble.name} {time}"))
    :tied | :hands_over | :aches if not reaches(arm, :frame) => []
    else => [""]
  }
}

test "every arm has a line for every cue that it may be given, and no line goes unused" {
  var prompts = Set<Prompt>()
  for cue in Cue.all {
    for arm in Arm.all {
      for topic in topics(cue, arm) {
        prompts.add(Prompt { cue, arm: if cue.is_open { none } else { arm }, topic })
      }
    }
  }

  expect prompts.filter(prompt => not exchanges.has(prompt)).is_empty()
  expect exchanges.keys().filter(prompt => not prompts.has(prompt)).is_empty()
}

test "an arm goes through its lines before it repeats one" {
  var prompter = Prompter.new(), rng = random.new(1)
  prompt = Prompt { cue: :accepts, arm: :gus }
  dealt = exchanges[prompt].map(_ => prompter.deal(prompt, edit rng))
  expect exchanges[prompt].all(exchange => dealt.has(exchange))
}

test "each scene of a story has one telling, of at least three lines" {
  for topic in topics(:story, :gus) {
    expect exchanges[Prompt { cue: :story, topic }] is [scene] and scene.size >= 3
  }
}
