// Who comes to the door, and how long they'll wait. Times are counted in turns played, which run on
// from shift to shift.
import random { Rng }
import ./cabin { Chore }
import ./calendar { minutes_in }
import ./events { Event, Hitch }
import ./troubles { Trouble }

const patience = 5
const first_knock = 6
const turns_between_visits = 4
const turns_between_visits_on_market_day = 2

pub table Visitor | label: Str               | wants: Chore | is_muddy: Bool = false | shrimps: Size = 0 {
  postwoman       | "the postwoman"          | :sign        | false                  | 2
  vicar           | "the vicar"              | :serve
  neighbor        | "Mrs Tench"              | :chat        | false                  | 1
  boy             | "the small boy"          | :wave
  ganger          | "the ganger"             | :serve       | true
  inspector       | "the District Inspector" | :show
  farmer          | "Farmer Gudgeon"         | :chat        | true
}

pub data Visit { visitor: Visitor, leaves_at: Int }

pub type Doorstep {
  pub readonly visit: Visit? = none,
  last_left_at: Int? = none,
  expected: List<Visitor> = [],  // Everyone calls once before anyone calls again.
}

pub fn Doorstep.new() -> Doorstep { Doorstep {} }

pub fn Doorstep.need(self) -> Chore? { @visit?.visitor.wants }

pub fn Doorstep.hitch(self, chore: Chore) -> Hitch? {
  if @need() == chore or not Visitor.all.any(visitor => visitor.wants == chore) { return none }
  if @visit is none { :no_visitor } else { :wrong_welcome }
}

// Returns the visitor, if this is the chore that they came for.
pub fn Doorstep.finish(edit self, chore: Chore, now: Int) -> Visitor? {
  if @need() != chore { return none }
  visit = try @visit.take()
  @last_left_at = now
  visit.visitor
}

pub fn Doorstep.tick(edit self, now: Int, edit events: List<Event>) {
  if @visit is some(visit) and now >= visit.leaves_at {
    events.push(:visitor_gave_up(visit.visitor))
    @last_left_at = now
    @visit = none
  }
}

// This is worked out afresh each turn, so that market day doesn't spill into the next morning.
fn Doorstep.next_knock(self, trouble: Trouble?) -> Int {
  left_at = @last_left_at else return first_knock
  left_at
    + if trouble == :market { turns_between_visits_on_market_day } else { turns_between_visits }
}

// Returns whoever has just arrived.
pub fn Doorstep.admit(edit self, now: Int, trouble: Trouble?, edit rng: Rng) -> Visitor? {
  // Once a visitor has gone, the next comes in 20 minutes, or 10 on market day.
  claim if old @visit is none and old @last_left_at is some(left_at) {
    (result is not none) == (minutes_in(now - left_at) >= if trouble == :market { 10 } else { 20 })
  }

  if @visit is not none or now < @next_knock(trouble) { return none }
  if @expected.is_empty() {
    @expected.extend(Visitor.all)
    rng.shuffle(edit @expected)
  }

  visitor = @expected.remove(0)
  @visit = Visit { visitor, leaves_at: now + patience }
  visitor
}
