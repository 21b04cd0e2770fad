// What the head can do to win an arm round.
import ./body { Temper }
import ./memory { Grievance }

const turns_between_apologies = 12

pub type Kindness = apology | thanks | shrimp

pub type Reaction =
  | forgave(Grievance)
  | nothing_to_forgive
  | too_soon
  | cheered
  | suspicious
  | ate(forgave: Grievance?)

// A kindness that falls flat takes no time.
pub fn Reaction.took_effect(self) -> Bool { self is :forgave(_) | :cheered | :ate(_) }

pub fn receive(edit temper: Temper, kindness: Kindness, now: Int) -> Reaction {
  // No grievance is beyond an apology, if an hour has passed since the last.
  spec open = (old temper).memory.unforgiven().size
  spec is_hour_up = (old temper).apology_at.map(then => now - then >= 12) else true
  claim if kindness == :apology and open > 0 and is_hour_up {
    temper.memory.unforgiven().size == open - 1
  }

  match kindness {
    :apology => {
      if temper.memory.unforgiven().is_empty() { return :nothing_to_forgive }
      if temper.apology_at is some(then) and now - then < turns_between_apologies {
        return :too_soon
      }

      temper.apology_at = now
      :forgave(temper.memory.forgive())
    }
    :thanks => {
      if not temper.deserves_thanks { return :suspicious }
      temper.deserves_thanks = false
      temper.is_cheered = true
      :cheered
    }
    :shrimp => {
      temper.tiredness = 0
      :ate(if temper.memory.unforgiven().is_empty() { none } else { temper.memory.forgive() })
    }
  }
}
