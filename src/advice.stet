// What the head can do about a job or a lever that nobody takes.
import ./arms { Arm }
import ./bidding { Auction, Bid, Call, Job, Tone, keenness }
import ./body { Body }
import ./events { Situation }
import ./hands { Hands }
import ./page { Page, listed }
import ./trading

// `task` is in words that the head can type.
pub fn give(edit page: Page, task: Str, auction: Auction, situation: Situation) {
  if not auction.bids.any(bid => bid is :able(_)) {
    page.prose("Try again when one of them is free.")
    return
  }

  if arm_to_rest(auction, situation.hands) is some(arm) {
    page.prose(
      if situation.is_thirsty {
        "Tiredness is in the way, but no arm rests until you've had your tea."
      } else {
        `Tiredness is in the way, so "wait" may help.`
      }
    )
    if situation.body.nap is none { page.prose("A nap may help: try \"{arm.label}, nap\".") }
  }

  owed = owed_an_apology(auction).map(arm => "{arm.label}")
  if not owed.is_empty() {
    page.prose("{listed(owed)} {if owed.size == 1 { "is" } else { "are" }} owed an apology.")
  }

  // The order comes early in its paragraph, so that it's never split between two lines.
  page.prose(match arm_to_order(auction) {
    some(arm) => "You can type \"{arm.label} must {task}\", at the price of a grudge."
    none => "No order would do. You must make amends first."
  })
}

// The arm that would be most willing without its tiredness, if any would be willing. One on a lever
// doesn't count, since holding on tires it faster than it rests.
fn arm_to_rest(auction: Auction, hands: Hands) -> Arm? {
  var bids = auction.bids
  for at, arm in Arm.all {
    if hands.lever_of(arm) is none and edit bids[at] is :able(motives) { motives.tiredness = 0 }
  }

  bidding.most_willing(bids)
}

fn owed_an_apology(auction: Auction) -> List<Arm> {
  Arm.all.filter(arm => auction.bid(arm) is :able(motives) and motives.open_grievances() > 0)
}

// How willing a bid would be if its arm were ordered, or 0 if it's out of the running.
spec fn keenness_if_ordered(bid: Bid) -> Int {
  :able(offer) = bid else return 0
  keenness(bid) - offer.call + 10
}

// The arm that's nearest to willing when nobody is named, if an order would be enough for it.
fn arm_to_order(auction: Auction) -> Arm? {
  claim if result is some(best) { keenness_if_ordered(auction.bid(best)) > 0 }
  claim every arm: Arm {
    bid = keenness_if_ordered(auction.bid(arm))
    if result is some(best) {
      top = keenness_if_ordered(auction.bid(best))
      bid < top or (bid == top and Int(arm) >= Int(best))
    } else {
      bid <= 0
    }
  }

  var bids = auction.bids
  for edit bid in bids {
    if edit bid is :able(motives) { motives.call = Tone.ordered.weight }
  }

  bidding.most_willing(bids)
}

spec fn ordered(arm: Arm, job: Job) -> Job {
  Job { chore: job.chore, call: Call { arm, tone: :ordered } }
}

// With the arms as they were at a refusal, the arm that the advice names obeys the order. If it
// names none, an order for any `other` arm is refused too.
pub proof fn is_sound_for_a_job(body: Body, hands: Hands, job: Job, other: Arm) {
  spec refused = trading.negotiate(body, hands, job).auction
  spec advised = arm_to_order(refused)
  spec chosen = advised else other

  require job.tempted is none and refused.winner is none

  claim trading.negotiate(body, hands, ordered(chosen, job)).auction.winner == advised

  spec again = bidding.auction(body, hands, ordered(chosen, job))
  prove refused == bidding.auction(body, hands, job)
  prove keenness(again.bid(chosen)) == keenness_if_ordered(refused.bid(chosen))
  prove every arm: Arm {
    if arm != chosen { keenness(again.bid(arm)) <= keenness(refused.bid(arm)) }
  }
}

pub proof fn is_sound_for_a_relief(body: Body, hands: Hands, job: Job, other: Arm) {
  spec refused = bidding.relief(body, hands, job)
  spec advised = arm_to_order(refused)
  spec chosen = advised else other

  require job.tempted is none and refused.winner is none

  claim bidding.relief(body, hands, ordered(chosen, job)).winner == advised
}
