// The cast: what each arm can reach, what it likes and what it's good at.
import ./cabin { Chore, Place }

// `zeal` is how willing the arm is before anything else counts, and `perch` is where it puts
// things down.
pub table Arm | label: Str | zeal: Int | perch: Place | nature: Str {
  admiral     | "Admiral"  | 4         | :shelf       | "has never been to sea, and doesn't let it hold him back"
  beryl       | "Beryl"    | 5         | :sink        | "doesn't mind, and would like that noticed"
  clive       | "Clive"    | 4         | :desk        | "has read the Rule Book, and sent in corrections"
  dot         | "Dot"      | 5         | :window      | "grew back last spring, and is keen on everything"
  eustace     | "Eustace"  | 3         | :basket      | "expects the worst, and finds it a comfort"
  fenella     | "Fenella"  | 4         | :door        | "was meant for the stage"
  gus         | "Gus"      | 2         | :stove       | "is the longest arm, and prefers to be so lying down"
  hilda       | "Hilda"    | 4         | :door        | "speaks for the Amalgamated Society of Limbs"
}

pub table reaches(arm: Arm, place: Place) -> Bool {
  :admiral | :shelf or :frame or :window         => true
  :beryl   | :door or :sink or :stove            => true
  :clive   | :basket or :desk or :shelf          => true
  :dot     | :window or :door                    => true
  :eustace | :sink or :stove or :basket or :desk => true
  :fenella | :frame or :window or :door          => true
  :gus     | :stove or :basket or :desk or :shelf or :frame => true
  :hilda   | :frame or :window or :door or :sink => true
  _        | _                                   => false
}

// Keep this a constant. With the search inside `can_meet`, an optimized build never finished.
const meetings = find_meetings()

fn find_meetings() -> [[Bool; 8]; 8] {
  var found = [[false; 8]; 8]
  for one in Arm.all {
    for other in Arm.all {
      found[Int(one)][Int(other)] =
        Place.all.any(place => reaches(one, place) and reaches(other, place))
    }
  }

  found
}

// Two arms can pass something between them if there's a place that both reach.
pub fn can_meet(one: Arm, other: Arm) -> Bool { meetings[Int(one)][Int(other)] }

pub type Liking = loves | indifferent | dislikes

pub table liking(arm: Arm, chore: Chore) -> Liking {
  :admiral | :signal or :token                  => :loves
  :admiral | :gates or :wave                    => :dislikes
  :beryl   | :brew or :serve                    => :loves
  :beryl   | :stoke or :wash or :mop            => :dislikes
  :clive   | :bell or :log                      => :loves
  :clive   | :feed                              => :dislikes
  :dot     | :wave or :token or :serve or :sign => :loves
  :dot     | :mop or :show                      => :dislikes
  :eustace | :feed                              => :loves
  :eustace | :wash or :brew or :fill            => :dislikes
  :fenella | :chat or :wave or :signal          => :loves
  :fenella | :gates or :points or :mop          => :dislikes
  :gus     | :gates or :feed                    => :loves
  :gus     | :stoke or :log                     => :dislikes
  :hilda   | :points or :show                   => :loves
  :hilda   | :wash or :mop or :serve or :fill   => :dislikes
  _        | _                                  => :indifferent
}

// Skill has no say in who gets a job, so the keenest arm may well be the worst at it.
pub type Skill = deft | fair | clumsy

pub table skill(arm: Arm, chore: Chore) -> Skill {
  :admiral | :signal or :points or :gates      => :deft
  :admiral | :bell                             => :clumsy
  :beryl   | :brew or :serve or :wash or :fill => :deft
  :beryl   | :show                             => :clumsy
  :clive   | :bell or :log                     => :deft
  :clive   | :feed                             => :clumsy
  :dot     | :wave                             => :deft
  :dot     | :token or :serve or :sign         => :clumsy
  :eustace | :stoke or :wash or :feed          => :deft
  :fenella | :chat or :token                   => :deft
  :fenella | :points or :mop                   => :clumsy
  :gus     | :gates                            => :deft
  :gus     | :log or :brew                     => :clumsy
  :hilda   | :points or :mop                   => :deft
  :hilda   | :chat                             => :clumsy
  _        | _                                 => :fair
}

// An arm can put things down, and never at the frame, where they might be out of everyone's reach.
claim every arm: Arm { reaches(arm, arm.perch) and arm.perch != :frame }

claim every arm: Arm { 2 <= arm.zeal <= 5 }

test "every chore has at least three arms to argue over it" {
  chore = each(Chore.all)
  expect Arm.all.count(arm => reaches(arm, chore.place)) >= 3
}

test "an arm has opinions and skills only where it can reach" {
  arm = each(Arm.all)
  for chore in Chore.all {
    if not reaches(arm, chore.place) {
      expect liking(arm, chore) == :indifferent and skill(arm, chore) == :fair
    }
  }
}
