// Deciding who gets a job. Everything that sways an arm is one of its motives, so that the job
// always goes to the most willing, and the player can be shown the sum.
import ./arms { Arm, liking, reaches }
import ./body { Body, Temper }
import ./cabin { Chore, Lever }
import ./calendar { weekday_of, weeks_before }
import ./hands { Hands }
import ./shifts { week_of }
import ./troubles { trouble_on }

const grudge_weight = -2
const most_old_scores = 3

pub table Tone | weight: Int {
  asked        | 4
  ordered      | 10
}

// The head has named an arm.
pub data Call { arm: Arm, tone: Tone }

// `tempted` is an arm that has been offered a trade for taking the job.
pub data Job { chore: Chore, call: Call? = none, tempted: Arm? = none }

pub data Motives {
  zeal: Int,
  liking: Int,
  tiredness: Int,
  grudges: Int,
  old_scores: Int,
  cheer: Int,
  promise: Int,
  trade: Int,
  call: Int,
}

// An arm takes a job only if this is above zero.
pub fn Motives.willingness(self) -> Int {
  @zeal + @liking + @tiredness + @grudges + @old_scores + @cheer + @promise + @trade + @call
}

pub fn Motives.open_grievances(self) -> Int { @grudges / grudge_weight }

// The sum in NOTES.md. It's kept apart from `motives`, so that one slip can't change both.
spec fn willingness_by_the_notes(temper: Temper, day: Int, arm: Arm, job: Job) -> Int {
  var total = arm.zeal - temper.tiredness / 2
  total -= 2 * (temper.memory.grievances.size - temper.memory.forgiven)
  if weekday_of(day) == :friday {
    forgiven = temper.memory.grievances[..temper.memory.forgiven]
    this_week = forgiven.count(grievance => weeks_before(grievance.when.day) == weeks_before(day))
    total -= min(this_week, 3)
  }

  if liking(arm, job.chore) == :loves { total += 3 }
  if liking(arm, job.chore) == :dislikes { total -= 2 }
  if temper.is_cheered { total += 2 }
  if temper.promise is some(promise) and promise.chore == job.chore { total += 5 }
  if job.tempted == arm { total += 3 }
  if job.call == Call { arm, tone: :asked } { total += 4 }
  if job.call == Call { arm, tone: :ordered } { total += 10 }
  total
}

pub fn motives(body: Body, arm: Arm, job: Job) -> Motives {
  claim result.willingness() == willingness_by_the_notes(body.tempers[Int(arm)], body.day, arm, job)
  claim result.open_grievances() == body.tempers[Int(arm)].memory.unforgiven().size

  temper = body.temper(arm)
  Motives {
    zeal: arm.zeal,
    liking: match liking(arm, job.chore) {
      :loves => 3
      :indifferent => 0
      :dislikes => -2
    },
    tiredness: -(temper.tiredness / 2),
    grudges: grudge_weight * temper.memory.unforgiven().size,
    old_scores: -old_scores(temper, body.day),
    cheer: if temper.is_cheered { 2 } else { 0 },
    promise: if temper.promise?.chore == job.chore { 5 } else { 0 },
    trade: if job.tempted == arm { 3 } else { 0 },
    call: if job.call is some(call) and call.arm == arm { call.tone.weight } else { 0 },
  }
}

fn old_scores(temper: Temper, day: Size) -> Int {
  claim never panics
  claim terminates
  claim 0 <= result <= 3

  if trouble_on(day) != :meeting { return 0 }
  min(temper.memory.forgiven_from(week_of(day)), most_old_scores)
}

// Forgiving a grievance makes an arm more willing, even when that makes it an old score.
pub proof fn amends_always_help(before: Body, after: Body, arm: Arm, job: Job) {
  spec was = before.tempers[Int(arm)]
  spec now = after.tempers[Int(arm)]

  require after.day == before.day and now == Temper { ..was, memory: now.memory }
  require now.memory.grievances == was.memory.grievances
  require now.memory.forgiven == was.memory.forgiven + 1

  claim motives(after, arm, job).willingness() > motives(before, arm, job).willingness()
}

pub type Bid = out_of_reach | asleep | busy | tied(Lever) | able(Motives)

// There's a bid for each arm, so with no winner, the bids say why not.
pub type Auction { pub readonly job: Job, pub readonly bids: [Bid; 8], pub readonly winner: Arm? }
  claim is_best_of(@bids, @winner)

// How willing a bid is. An arm that's out of the running counts as unwilling.
pub spec fn keenness(bid: Bid) -> Int {
  :able(offer) = bid else return 0
  offer.zeal
    + offer.liking
    + offer.tiredness
    + offer.grudges
    + offer.old_scores
    + offer.cheer
    + offer.promise
    + offer.trade
    + offer.call
}

// The winner is the first of the most willing, and there's none only if no arm is willing.
pub spec fn is_best_of(bids: [Bid; 8], winner: Arm?) -> Bool {
  best = winner else return every arm: Arm { keenness(bids[Int(arm)]) <= 0 }
  top = keenness(bids[Int(best)])
  top > 0 and every arm: Arm {
    keenness(bids[Int(arm)]) < top or (keenness(bids[Int(arm)]) == top and Int(arm) >= Int(best))
  }
}

pub fn Auction.bid(self, arm: Arm) -> Bid { @bids[Int(arm)] }

// Whether an arm is awake, and has the reach and the time for a job.
pub spec fn is_on_hand(body: Body, arm: Arm, job: Job) -> Bool {
  reaches(arm, job.chore.place) and body.nap?.arm != arm and not body.tempers[Int(arm)].is_busy
}

// The lever that an arm has, if no other arm will take it over.
pub spec fn stuck_on(body: Body, hands: Hands, arm: Arm) -> Lever? {
  lever = try hands.lever_of(arm)
  if relief(body, hands, Job { chore: lever.chore() }).winner is none { lever } else { none }
}

// Just one bid is true of an arm. `tie` is a lever that it can't leave for this job.
spec fn is_true_bid(bid: Bid, body: Body, arm: Arm, job: Job, tie: Lever?) -> Bool {
  match bid {
    :out_of_reach => not reaches(arm, job.chore.place)
    :asleep => reaches(arm, job.chore.place) and body.nap?.arm == arm
    :busy =>
      reaches(arm, job.chore.place) and body.nap?.arm != arm and body.tempers[Int(arm)].is_busy
    :tied(lever) => is_on_hand(body, arm, job) and tie == lever
    :able(offer) => is_on_hand(body, arm, job) and tie is none and offer == motives(body, arm, job)
  }
}

// An arm on a lever may bid, as long as another will take the lever over.
pub fn auction(body: Body, hands: Hands, job: Job) -> Auction {
  claim result.job == job

  // No job goes to an arm that can't reach it, or is asleep, busy or unwilling.
  claim if result.winner is some(winner) {
    is_on_hand(body, winner, job) and motives(body, winner, job).willingness() > 0
  }

  // Nor does it go to an arm whose lever nobody will take over.
  claim if result.winner is some(winner) { stuck_on(body, hands, winner) is none }

  // An arm is in the running if it's on hand and not stuck. Otherwise its bid says which it isn't.
  claim every arm: Arm {
    is_true_bid(result.bid(arm), body, arm, job, stuck_on(body, hands, arm))
  }

  // Nobody who's in the running is more willing than the winner, or willing at all if nobody won.
  claim every arm: Arm {
    if result.bid(arm) is :able(offer) {
      if result.winner is some(winner) {
        offer.willingness() <= motives(body, winner, job).willingness()
      } else {
        offer.willingness() <= 0
      }
    }
  }

  var bids = [Bid.out_of_reach; 8]
  for at, arm in Arm.all { bids[at] = bid_allowing_relief(body, hands, arm, job) }
  Auction { job, bids, winner: most_willing(bids) }
}

// Taking a lever over is a job too, but not for an arm that already has one.
pub fn relief(body: Body, hands: Hands, job: Job) -> Auction {
  claim result.job == job

  // These bids are what the head is shown when nobody takes a lever over.
  claim every arm: Arm {
    is_true_bid(result.bid(arm), body, arm, job, hands.lever_of(arm))
  }

  claim if result.winner is some(winner) {
    is_on_hand(body, winner, job)
      and hands.lever_of(winner) is none
      and motives(body, winner, job).willingness() > 0
  }

  claim every arm: Arm {
    if is_on_hand(body, arm, job) and hands.lever_of(arm) is none {
      if result.winner is some(winner) {
        motives(body, arm, job).willingness() <= motives(body, winner, job).willingness()
      } else {
        motives(body, arm, job).willingness() <= 0
      }
    }
  }

  var bids = [Bid.out_of_reach; 8]
  for at, arm in Arm.all { bids[at] = bid_as_things_stand(body, hands, arm, job) }
  Auction { job, bids, winner: most_willing(bids) }
}

fn bid_allowing_relief(body: Body, hands: Hands, arm: Arm, job: Job) -> Bid {
  bid = bid_as_things_stand(body, hands, arm, job)
  :tied(lever) = bid else return bid
  is_stuck = relief(body, hands, Job { chore: lever.chore() }).winner is none
  if is_stuck { bid } else { :able(motives(body, arm, job)) }
}

fn bid_as_things_stand(body: Body, hands: Hands, arm: Arm, job: Job) -> Bid {
  if not reaches(arm, job.chore.place) { return :out_of_reach }
  if body.is_asleep(arm) { return :asleep }
  if body.temper(arm).is_busy { return :busy }
  if hands.lever_of(arm) is some(lever) { return :tied(lever) }
  :able(motives(body, arm, job))
}

// A tie goes to the arm whose name comes first.
pub fn most_willing(bids: [Bid; 8]) -> Arm? {
  claim is_best_of(bids, result)

  var best: Arm? = none, to_beat = 0
  for arm in Arm.all {
    if bids[Int(arm)] is :able(offer) and offer.willingness() > to_beat {
      best = arm
      to_beat = offer.willingness()
    }
  }

  best
}
