// The cabin as a whole: granting wishes, and letting time pass.
import random { Rng }
import ./arms { Arm, skill }
import ./bidding { Job }
import ./body { Body }
import ./cabin { Chore }
import ./events { Event, Hitch }
import ./hands { Hands }
import ./household { Household }
import ./relay
import ./wishes { Wish }

const turns_between_rests = 4
const tea_refreshes = 2

pub type Game {
  pub readonly body: Body,
  pub readonly hands: Hands,
  pub readonly household: Household,
  pub readonly turn: Size = 0,
  is_turn_used: Bool = false,
  events: List<Event> = [],  // Those that haven't been reported yet.
  rng: Rng,
}

pub fn Game.new(seed: Int) -> Game {
  Game { body: Body.new(), hands: Hands.new(), household: Household.new(), rng: random.new(seed) }
}

pub fn Game.needs(self) -> List<Chore> { @household.needs() }

pub fn Game.grant(edit self, wish: Wish) -> List<Event> {
  match wish {
    :job(job) => @attempt(job)
    :wait => {
      @is_turn_used = true
      @events.push(:idled)
    }
  }

  // An arm may do both steps of one wish, so it only counts as busy afterward.
  for event in @events {
    if event is :done(arm, _) | :botched(arm, _) { @body.temper(arm).is_busy = true }
  }

  replace(edit @events, [])
}

// Ends a line of wishes. Time passes only if one of them came to something.
pub fn Game.end_turn(edit self) -> List<Event> {
  if not @is_turn_used { return [] }
  @is_turn_used = false
  @turn += 1

  is_rest_due = @turn % turns_between_rests == 0 and not @household.is_thirsty()
  for edit temper in @body.tempers {
    if is_rest_due { temper.rest(1) }
    temper.is_busy = false
  }

  @household.tick(edit @events)
  replace(edit @events, [])
}

fn Game.hitch(self, chore: Chore) -> Hitch? { @household.hitch(chore) }

fn Game.attempt(edit self, job: Job) {
  if @hitch(job.chore) is some(hitch) {
    @events.push(:hitch(hitch))
    return
  }

  if job.chore == :brew and not @household.is_kettle_full {
    @assign(Job { chore: :fill })
    if not @household.is_kettle_full { return }
  }

  @assign(job)
}

fn Game.assign(edit self, job: Job) {
  auction = bidding.auction(@body, @hands, job)
  @events.push(:haggled(auction))
  arm = auction.winner else return

  @is_turn_used = true
  @equip(arm, job.chore)
  @body.work(arm, job.chore)
  if @fumbles(arm, job.chore) {
    @events.push(:botched(arm, job.chore))
    if job.chore is :brew | :serve { @household.wet_floor() }
  } else {
    @events.push(:done(arm, job.chore))
    @finish(job.chore)
  }
}

// Leaves the arm holding the chore's tool, or nothing if it has none.
fn Game.equip(edit self, arm: Arm, chore: Chore) {
  if chore.tool is some(tool) {
    if @hands.grip(arm) != :thing(tool) {
      @events.push(:fetched(relay.fetch(edit @hands, tool, arm, [])))
    }
  } else if @hands.put_down(arm) is some(thing) {
    @events.push(:put_down(arm, thing))
  }
}

fn Game.fumbles(edit self, arm: Arm, chore: Chore) -> Bool {
  is_slippery = @household.is_floor_wet and chore.place == :door and chore != :mop
  (skill(arm, chore) == :clumsy or is_slippery) and @rng.below(5) < 2
}

fn Game.finish(edit self, chore: Chore) {
  if chore == :brew and @household.is_thirsty() {
    for edit temper in @body.tempers { temper.rest(tea_refreshes) }
  }

  @household.finish(chore)
}
