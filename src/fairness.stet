// Which assignments the arms count as unfair.
import ./arms { Arm }
import ./bidding { Auction, Motives }
import ./body { Body, Promise }
import ./memory { Wrong }

// An arm that has done this many more jobs than another in a shift feels put upon.
const unfair_lead = 4

// Returns each arm that an auction wrongs, and how. `body` is as it was before the job.
pub fn wrongs(body: Body, auction: Auction) -> List<(Arm, Wrong)> {
  winner = auction.winner else return []
  :able(motives) = auction.bid(winner) else panic("only an able arm wins a job")
  chore = auction.job.chore

  var wrongs = List<(Arm, Wrong)>()
  if is_pressed(motives, auction.job.call?.tone == :ordered) {
    wrongs.push((winner, :pressed(chore)))
  } else if motives.liking < 0
      and body.temper(winner).has_done_dirty_work
      and not has_own_reasons(motives) {
    wrongs.push((winner, :lumbered(chore)))
  } else if not has_own_reasons(motives) and idler(body, auction, winner) is some(idler) {
    wrongs.push((winner, :overworked(chore, idler)))
  }

  if unprompted_winner(auction) is some(rival) and rival != winner and motives.call > 0 {
    if auction.bid(rival) is :able(hopes) and hopes.liking > 0 {
      wrongs.push((rival, :passed_over(chore, winner)))
    }
  }

  for debtor in Arm.all {
    if body.temper(debtor).promise == Promise { chore, to: winner } {
      wrongs.push((winner, :let_down(chore, debtor)))
    }
  }

  wrongs
}

fn has_own_reasons(motives: Motives) -> Bool {
  motives.liking > 0 or motives.promise > 0 or motives.trade > 0
}

// The arm was named, and either wouldn't have done the job otherwise, or was ordered to do what it
// dislikes.
fn is_pressed(motives: Motives, is_order: Bool) -> Bool {
  motives.call > 0 and (motives.willingness() <= motives.call or (is_order and motives.liking < 0))
}

// The least used arm that could have done the job, if the winner has done far more.
fn idler(body: Body, auction: Auction, winner: Arm) -> Arm? {
  able = Arm.all.filter(arm => auction.bid(arm) is :able(_))
  idlest = try able.min_by(arm => body.temper(arm).jobs)
  if body.temper(winner).jobs - body.temper(idlest).jobs >= unfair_lead { idlest } else { none }
}

// Who would have won if the head had named nobody.
fn unprompted_winner(auction: Auction) -> Arm? {
  var bids = auction.bids
  for edit bid in bids {
    if edit bid is :able(motives) { motives.call = 0 }
  }

  bidding.most_willing(bids)
}
