// Trains, from the bell that offers one to its entry in the register. Times are counted in turns
// played, which run on from shift to shift.
import random { Rng }
import ./cabin { Chore, Lever }
import ./events { Event, Hitch }
import ./hands { Hands }
import ./troubles { Trouble }

const warning = 3  // From the first bell until the train is in sight.
const offer_lasts = 8
const fog_adds = 4

// `length` is how long the train takes to go by on a clear day.
pub table Service | label: Str                   | length: Size | uses_points: Bool | needs_token: Bool {
  express         | "the Atlantic express"       | 1            | false             | false
  stopper         | "the Little Dunking stopper" | 1            | false             | true
  goods           | "the pick-up goods"          | 2            | true              | false
  milk            | "the milk train"             | 1            | true              | true
  fish            | "the fish train"             | 2            | true              | true
  royal           | "the Royal Train"            | 2            | true              | true
}

const everyday_services = Service.all.filter(service => service != :royal)

pub fn Service.uses(self, lever: Lever) -> Bool { lever != :points or @uses_points }

pub type Stage = offered | accepted | running(until: Int)

pub data Train { service: Service, stage: Stage, offered_at: Int, lacks_token: Bool }

// The train keeps time if its levers are all held by this turn.
pub fn Train.in_sight_at(self) -> Int { @offered_at + warning }

pub spec fn Train.has_clear_road(self, hands: Hands) -> Bool {
  not @lacks_token
    and hands.is_pulled(:gates)
    and hands.is_pulled(:signal)
    and (not @service.uses_points or hands.is_pulled(:points))
}

// The levers that are still to pull, in the order that the frame allows.
fn Train.levers_wanted(self, hands: Hands) -> List<Lever> {
  Lever.all.filter(lever => @service.uses(lever) and not hands.is_pulled(lever))
}

// The line takes one train at a time.
pub type Railway {
  pub readonly train: Train? = none,
  next_offer: Int = 1,
  offered: Size = 0,
  pub readonly passed: Size = 0,
  logged: Size = 0,
}
  // A train that needs a token comes without one, and gets it only by the chore.
  claim every method except [finish] {
    if @train is some(train) {
      match old @train {
        some(was) => train.service == was.service and train.lacks_token == was.lacks_token
        none => train.lacks_token == train.service.needs_token
      }
    }
  }

pub fn Railway.new() -> Railway { Railway {} }

pub fn Railway.needs(self, hands: Hands) -> List<Chore> {
  var needs = List<Chore>()
  if @train is some(train) {
    match train.stage {
      :offered => needs.push(:bell)
      :accepted => needs.append(train.levers_wanted(hands).map(lever => lever.chore()))
      :running(_) => if train.lacks_token { needs.push(:token) }
    }
  }

  if @logged < @passed { needs.push(:log) }
  needs
}

pub fn Railway.hitch(self, hands: Hands, chore: Chore) -> Hitch? {
  if chore.lever() is some(lever) { return @lever_hitch(hands, lever) }
  if @needs(hands).has(chore) { return none }
  match chore {
    :bell => :bell_silent
    :token => :token_unwanted
    :log => :log_complete
    :show if @logged < @passed => :log_behind
    else => none
  }
}

fn Railway.lever_hitch(self, hands: Hands, lever: Lever) -> Hitch? {
  train = @train else return :no_train
  if train.stage == :offered { return :bell_unanswered }
  if hands.is_pulled(lever) { return :lever_pulled }
  if not train.service.uses(lever) { return :points_unwanted }
  if lever == :signal and train.levers_wanted(hands).size > 1 { return :signal_locked }
  none
}

pub fn Railway.finish(edit self, chore: Chore) {
  claim @train?.service == (old @train)?.service
  claim if chore != :token { @train?.lacks_token == (old @train)?.lacks_token }

  if chore == :log { @logged = @passed }
  if edit @train is some(train) {
    if chore == :bell { train.stage = :accepted }
    if chore == :token { train.lacks_token = false }
  }
}

pub fn Railway.offer_train(
  edit self,
  now: Int,
  is_royal: Bool,
  edit rng: Rng,
  edit events: List<Event>,
) {
  if @train is not none or now < @next_offer { return }

  // The first few come in order, simplest first.
  service: Service = if is_royal {
    :royal
  } else {
    everyday_services[if @offered < 3 { @offered } else { rng.below(everyday_services.size) }]
  }

  @train = Train { service, stage: :offered, offered_at: now, lacks_token: service.needs_token }
  @offered += 1
  events.push(:train_offered(service))
}

spec fn passings_in(events: [Event]) -> Int { events.count(event => event is :train_passed(_, _)) }

pub fn Railway.move_train(
  edit self,
  now: Int,
  trouble: Trouble?,
  edit hands: Hands,
  edit rng: Rng,
  edit events: List<Event>,
) {
  // A lever is let go of only as its train leaves the line.
  claim every lever: Lever {
    if (old hands).is_pulled(lever) and not hands.is_pulled(lever) {
      @train is none and @passed == old @passed + 1
    }
  }

  // No train goes by unless its levers are held, and it has its token.
  claim if @passed != old @passed { old @train is some(gone) and gone.has_clear_road(old hands) }

  // This reports a train as having gone by just when it has.
  claim passings_in(events) == passings_in(old events) + @passed - old @passed

  // A train that has been accepted leaves the line in no other way.
  claim if old @train is some(was) and was.stage != :offered and @passed == old @passed {
    @train is not none
  }

  // In fog a train takes 20 minutes longer, which isn't lateness.
  spec fog = if trouble == :fog { 4 } else { 0 }
  claim if old @train is some(was)
      and was.stage == :accepted
      and @train?.stage is some(:running(until)) {
    until == now + was.service.length + fog
  }

  claim if old @train is some(was) and @passed != old @passed {
    was.stage is :running(until)
      and now >= until
      and events.last() is some(:train_passed(_, turns_late))
      and turns_late == now - was.in_sight_at() - was.service.length - fog
  }

  edit train = @train else return
  service = train.service
  length = service.length + if trouble == :fog { fog_adds } else { 0 }
  is_road_set = train.levers_wanted(hands).is_empty()
  match train.stage {
    :offered => if now >= train.offered_at + offer_lasts {
      events.push(:train_diverted(service))
      @clear_line(now, edit rng)
    }
    :accepted => if now >= train.in_sight_at() {
      if is_road_set { train.stage = :running(now + length) }
      events.push(if is_road_set { :train_in_sight(service) } else { :train_held_up(service) })
    }
    :running(until) => if now >= until and is_road_set and not train.lacks_token {
      events.push(:train_passed(service, now - train.in_sight_at() - length))
      hands.put_levers_back()
      @passed += 1
      @clear_line(now, edit rng)
    } else if now >= until {
      events.push(:train_wants_token(service))
    }
  }
}

fn Railway.clear_line(edit self, now: Int, edit rng: Rng) {
  @train = none
  @next_offer = now + rng.between(1, 3)
}
