// What the head can do about a job or a lever that nobody takes.
import ./arms { Arm }
import ./bidding { Auction, Tone }
import ./page { Page, listed }

// `task` is in words that the head can type.
pub fn give(edit page: Page, task: Str, auction: Auction, is_thirsty: Bool) {
  if not auction.bids.any(bid => bid is :able(_)) {
    page.prose("Try again when one of them is free.")
    return
  }

  if would_rest_help(auction) {
    page.prose(
      if is_thirsty {
        "Tiredness is in the way, but no arm rests until you've had your tea."
      } else {
        `Tiredness is in the way, so "wait" may help.`
      }
    )
  }

  owed = owed_an_apology(auction).map(arm => "{arm.label}")
  if not owed.is_empty() {
    page.prose("{listed(owed)} {if owed.size == 1 { "is" } else { "are" }} owed an apology.")
  }

  // The order comes early in its paragraph, so that it's never split between two lines.
  page.prose(match arm_to_order(auction) {
    some(arm) => "You can type \"{arm.label} must {task}\", at the price of a grudge."
    none => "No order would do. You must make amends first."
  })
}

fn would_rest_help(auction: Auction) -> Bool {
  auction.bids.any(bid => bid is :able(motives) and motives.willingness() - motives.tiredness > 0)
}

fn owed_an_apology(auction: Auction) -> List<Arm> {
  Arm.all.filter(arm => auction.bid(arm) is :able(motives) and motives.open_grievances() > 0)
}

// The arm that's nearest to willing when nobody is named, if an order would be enough for it.
fn arm_to_order(auction: Auction) -> Arm? {
  var bids = auction.bids
  for edit bid in bids {
    if edit bid is :able(motives) { motives.call = Tone.ordered.weight }
  }

  bidding.most_willing(bids)
}
