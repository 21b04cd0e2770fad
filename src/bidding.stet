// Deciding who gets a job. Everything that sways an arm is one of its motives, so that the job
// always goes to the most willing, and the player can be shown the sum.
import ./arms { Arm, liking, reaches }
import ./body { Body }
import ./cabin { Chore, Lever }
import ./hands { Hands }

pub table Tone | weight: Int {
  asked        | 4
  ordered      | 10
}

// The head has named an arm.
pub data Call { arm: Arm, tone: Tone }

// `tempted` is an arm that has been offered a trade for taking the job.
pub data Job { chore: Chore, call: Call? = none, tempted: Arm? = none }

pub data Motives {
  zeal: Int,
  liking: Int,
  tiredness: Int,
  grudges: Int,
  cheer: Int,
  promise: Int,
  trade: Int,
  call: Int,
}

// An arm takes a job only if this is above zero.
pub fn Motives.willingness(self) -> Int {
  @zeal + @liking + @tiredness + @grudges + @cheer + @promise + @trade + @call
}

pub fn motives(body: Body, arm: Arm, job: Job) -> Motives {
  temper = body.temper(arm)
  Motives {
    zeal: arm.zeal,
    liking: match liking(arm, job.chore) {
      :loves => 3
      :indifferent => 0
      :dislikes => -2
    },
    tiredness: -(temper.tiredness / 2),
    grudges: -2 * temper.memory.unforgiven().size,
    cheer: if temper.is_cheered { 2 } else { 0 },
    promise: if temper.promise?.chore == job.chore { 5 } else { 0 },
    trade: if job.tempted == arm { 3 } else { 0 },
    call: if job.call is some(call) and call.arm == arm { call.tone.weight } else { 0 },
  }
}

pub type Bid = out_of_reach | busy | tied(Lever) | able(Motives)

// There's a bid for each arm, so with no winner, the bids say why not.
pub data Auction { job: Job, bids: [Bid; 8], winner: Arm? }

pub fn Auction.bid(self, arm: Arm) -> Bid { @bids[Int(arm)] }

// Whether an arm has the reach and the time for a job.
spec fn is_on_hand(body: Body, arm: Arm, job: Job) -> Bool {
  reaches(arm, job.chore.place) and not body.tempers[Int(arm)].is_busy
}

// An arm on a lever may bid, as long as another will take the lever over.
pub fn auction(body: Body, hands: Hands, job: Job) -> Auction {
  claim result.job == job

  // No job goes to an arm that can't reach it, is busy or is unwilling.
  claim if result.winner is some(winner) {
    is_on_hand(body, winner, job) and motives(body, winner, job).willingness() > 0
  }

  claim if result.winner is some(winner) { result.bid(winner) is :able(_) }

  // No arm is left out, except for a reason that's true.
  claim every arm: Arm {
    match result.bid(arm) {
      :out_of_reach => not reaches(arm, job.chore.place)
      :busy => body.tempers[Int(arm)].is_busy
      :tied(lever) => hands.lever_of(arm) == lever
        and relief(body, hands, Job { chore: lever.chore() }).winner is none
      :able(offer) => offer == motives(body, arm, job)
    }
  }

  // Nobody who's in the running is more willing than the winner, or willing at all if nobody won.
  claim every arm: Arm {
    if result.bid(arm) is :able(offer) {
      if result.winner is some(winner) {
        offer.willingness() <= motives(body, winner, job).willingness()
      } else {
        offer.willingness() <= 0
      }
    }
  }

  var bids = [Bid.out_of_reach; 8]
  for at, arm in Arm.all { bids[at] = bid_allowing_relief(body, hands, arm, job) }
  Auction { job, bids, winner: most_willing(bids) }
}

// Taking a lever over is a job too, but not for an arm that already has one.
pub fn relief(body: Body, hands: Hands, job: Job) -> Auction {
  claim if result.winner is some(winner) {
    is_on_hand(body, winner, job)
      and hands.lever_of(winner) is none
      and motives(body, winner, job).willingness() > 0
  }

  claim every arm: Arm {
    if is_on_hand(body, arm, job) and hands.lever_of(arm) is none {
      if result.winner is some(winner) {
        motives(body, arm, job).willingness() <= motives(body, winner, job).willingness()
      } else {
        motives(body, arm, job).willingness() <= 0
      }
    }
  }

  var bids = [Bid.out_of_reach; 8]
  for at, arm in Arm.all { bids[at] = bid_as_things_stand(body, hands, arm, job) }
  Auction { job, bids, winner: most_willing(bids) }
}

fn bid_allowing_relief(body: Body, hands: Hands, arm: Arm, job: Job) -> Bid {
  bid = bid_as_things_stand(body, hands, arm, job)
  :tied(lever) = bid else return bid
  is_stuck = relief(body, hands, Job { chore: lever.chore() }).winner is none
  if is_stuck { bid } else { :able(motives(body, arm, job)) }
}

fn bid_as_things_stand(body: Body, hands: Hands, arm: Arm, job: Job) -> Bid {
  if not reaches(arm, job.chore.place) { return :out_of_reach }
  if body.temper(arm).is_busy { return :busy }
  if hands.lever_of(arm) is some(lever) { return :tied(lever) }
  :able(motives(body, arm, job))
}

// A tie goes to the arm whose name comes first.
pub fn most_willing(bids: [Bid; 8]) -> Arm? {
  var best: Arm? = none, to_beat = 0
  for arm in Arm.all {
    if bids[Int(arm)] is :able(offer) and offer.willingness() > to_beat {
      best = arm
      to_beat = offer.willingness()
    }
  }

  best
}
