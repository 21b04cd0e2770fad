// What the head can do to win an arm round.
import ./body { Temper }
import ./calendar { minutes_between }
import ./memory { Grievance }
import ./shifts { When }

pub type Kindness = apology | thanks | shrimp

pub type Reaction =
  | forgave(Grievance)
  | nothing_to_forgive
  | too_soon
  | cheered
  | suspicious
  | ate(forgave: Grievance?)

// A kindness that falls flat takes no time.
pub fn Reaction.took_effect(self) -> Bool { self is :forgave(_) | :cheered | :ate(_) }

// The arm has an open grievance, and has accepted no apology in the last hour of the same day.
pub spec fn is_ready_to_forgive(temper: Temper, now: When) -> Bool {
  is_hour_up = temper.apology_at.map(then => now.day > then.day or minutes_between(then, now) >= 60)
  temper.memory.forgiven < temper.memory.grievances.size and (is_hour_up else true)
}

pub fn receive(edit temper: Temper, kindness: Kindness, now: When) -> Reaction {
  // No grievance is beyond an apology, and only one that's accepted starts the hour again.
  spec is_accepted = kindness == :apology and is_ready_to_forgive(old temper, now)
  claim if is_accepted { temper.memory.forgiven == (old temper).memory.forgiven + 1 }
  claim temper.apology_at == if is_accepted { now } else { (old temper).apology_at }

  // One that's accepted leaves one fewer grievance open, and the head is told so only then.
  spec open = (old temper).memory.unforgiven().size
  claim if is_accepted { temper.memory.unforgiven().size == open - 1 }
  claim (result is :forgave(_)) == is_accepted

  match kindness {
    :apology => {
      if temper.memory.unforgiven().is_empty() { return :nothing_to_forgive }
      if temper.apology_at is some(then) and not now.is_an_hour_after(then) { return :too_soon }

      temper.apology_at = now
      :forgave(temper.memory.forgive())
    }
    :thanks => {
      if not temper.deserves_thanks { return :suspicious }
      temper.deserves_thanks = false
      temper.is_cheered = true
      :cheered
    }
    :shrimp => {
      temper.tiredness = 0
      :ate(if temper.memory.unforgiven().is_empty() { none } else { temper.memory.forgive() })
    }
  }
}
