// Swapping chores. A trade doesn't overrule the auction: it makes another arm more willing.
import ./arms { Arm, liking, reaches }
import ./bidding { Auction, Call, Job, is_on_hand }
import ./body { Body }
import ./cabin { Chore }
import ./hands { Hands }

// The taker does the job now, and the debtor promises to do `in_return` when it next comes up.
pub data Trade { debtor: Arm, taker: Arm, in_return: Chore }

pub data Settlement { auction: Auction, trade: Trade? }

// Holds the auction, and again with a trade on the table if the winner wants to get out of it.
pub fn negotiate(body: Body, hands: Hands, job: Job) -> Settlement {
  // With a trade or without one, the job is settled by an auction.
  claim result.auction == bidding.auction(
    body,
    hands,
    if result.trade is some(trade) { Job { ..job, tempted: trade.taker } } else { job },
  )

  // A job that's taken without a trade is taken with one, and an arm that's named keeps its job.
  spec untraded = bidding.auction(body, hands, job)
  claim (result.auction.winner is none) == (untraded.winner is none)
  claim if untraded.winner is none or untraded.winner == job.call?.arm {
    result.auction == untraded
  }

  // However tired the arms are, and whatever their old scores, a job is taken if a free arm with no
  // open grievance is ordered to it.
  claim if job.call is some(Call { arm, tone: :ordered })
      and is_on_hand(body, arm, job)
      and hands.lever_of(arm) is none
      and body.temper(arm).memory.unforgiven().is_empty() {
    result.auction.winner is not none
  }

  first = bidding.auction(body, hands, job)
  if first.winner is some(debtor) and wants_out(body, first, debtor) {
    for taker in Arm.all {
      if taker == debtor { continue }
      in_return = favor(debtor, taker, job.chore) else continue
      second = bidding.auction(body, hands, Job { ..job, tempted: taker })
      if second.winner == taker {
        return Settlement { auction: second, trade: Trade { debtor, taker, in_return } }
      }
    }
  }

  Settlement { auction: first, trade: none }
}

// An arm can't trade a job that it was named for, or while it owes one.
fn wants_out(body: Body, auction: Auction, arm: Arm) -> Bool {
  :able(motives) = auction.bid(arm) else panic("only an able arm wins a job")
  is_reluctant = motives.liking + motives.tiredness < 0 and motives.liking <= 0
  is_reluctant and motives.call == 0 and body.temper(arm).promise is none
}

// Another chore that the taker dislikes, and that the debtor can reach and doesn't mind.
fn favor(debtor: Arm, taker: Arm, traded: Chore) -> Chore? {
  Chore.all.first_where(chore => {
    chore != traded
      and liking(taker, chore) == :dislikes
      and reaches(debtor, chore.place)
      and liking(debtor, chore) != :dislikes
  })
}
