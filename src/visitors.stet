// Who comes to the door, and how long they'll wait. Times are counted in turns.
import random { Rng }
import ./cabin { Chore }
import ./events { Event, Hitch }

const patience = 5
const turns_between_visits = 4

pub table Visitor | label: Str               | wants: Chore | is_muddy: Bool = false | shrimps: Size = 0 {
  postwoman       | "the postwoman"          | :sign        | false                  | 2
  vicar           | "the vicar"              | :serve
  neighbor        | "Mrs Tench"              | :chat        | false                  | 1
  boy             | "the small boy"          | :wave
  ganger          | "the ganger"             | :serve       | true
  inspector       | "the District Inspector" | :show
  farmer          | "Farmer Gudgeon"         | :chat        | true
}

pub data Visit { visitor: Visitor, leaves_at: Int }

pub type Doorstep {
  pub readonly visit: Visit? = none,
  next_knock: Int = 6,
  expected: List<Visitor> = [],  // Everyone calls once before anyone calls again.
}

pub fn Doorstep.new() -> Doorstep { Doorstep {} }

pub fn Doorstep.need(self) -> Chore? { @visit?.visitor.wants }

pub fn Doorstep.hitch(self, chore: Chore) -> Hitch? {
  if @need() == chore or not Visitor.all.any(visitor => visitor.wants == chore) { return none }
  if @visit is none { :no_visitor } else { :wrong_welcome }
}

// Returns the visitor, if this is the chore that they came for.
pub fn Doorstep.finish(edit self, chore: Chore, now: Int) -> Visitor? {
  if @need() != chore { return none }
  visit = try @visit.take()
  @next_knock = now + turns_between_visits
  visit.visitor
}

pub fn Doorstep.tick(edit self, now: Int, edit events: List<Event>) {
  if @visit is some(visit) and now >= visit.leaves_at {
    events.push(:visitor_gave_up(visit.visitor))
    @next_knock = now + turns_between_visits
    @visit = none
  }
}

// Returns whoever has just arrived.
pub fn Doorstep.admit(edit self, now: Int, edit rng: Rng) -> Visitor? {
  if @visit is not none or now < @next_knock { return none }
  if @expected.is_empty() {
    @expected.extend(Visitor.all)
    rng.shuffle(edit @expected)
  }

  visitor = @expected.remove(0)
  @visit = Visit { visitor, leaves_at: now + patience }
  visitor
}
