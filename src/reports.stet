// Plain facts for the head: the answers to its questions.
import ./arms { Arm }
import ./bidding { Auction, Motives }
import ./cabin { Thing }
import ./game { Game }
import ./page { Page, capitalized, listed }

pub fn help(edit page: Page) {
  page.prose("Wish for things in your own words. Each line of wishes takes five minutes.")
  page.entry("Wish", "make tea / answer the bell and feed the cat / wait")
  page.entry("Ask", "Beryl, make tea (sways her a little)")
  page.entry("Order", "Gus must stoke the stove (sways him a lot)")
  page.prose("Questions take no time.")
  page.entry("why", "how the last jobs were settled")
  page.entry("who", "who would make tea?")
  page.entry("arms", "all eight at a glance")
  page.entry("look", "where everything is")
  page.entry("quit", "go home")
}

pub fn prompt(edit page: Page, game: Game) {
  needs = game.needs().map(chore => "{chore.wish}")
  page.prose(if needs.is_empty() { "All quiet." } else { "To do: {needs.join("; ")}." })
}

pub fn look(edit page: Page, game: Game) {
  for thing in Thing.all {
    page.entry(thing.name, match game.hands.holder(:thing(thing)) {
      some(arm) => "held by {arm.label}"
      none => "by {game.hands.resting_place(thing).label}"
    })
  }
}

pub fn cast(edit page: Page) {
  for arm in Arm.all { page.entry(arm.label, "{capitalized(arm.nature)}.") }
}

// Accounts for all eight arms.
pub fn bids(edit page: Page, auction: Auction) {
  var too_far = List<Text>()
  for arm in Arm.all {
    match auction.bid(arm) {
      :out_of_reach => too_far.push(arm.label)
      :busy => page.entry(arm.label, "is busy with another job until the next turn")
      :tied(lever) => page.entry(arm.label, "can't let go of {lever.label}")
      :able(motives) => {
        total = motives.willingness()
        verdict: Str = if auction.winner == arm {
          "is the most willing"
        } else if total > 0 {
          "is willing"
        } else {
          "is unwilling"
        }

        page.entry(arm.label, "{verdict} at {total}: {itemized(motives)}")
      }
    }
  }

  page.prose("{listed(too_far)} can't reach {auction.job.chore.place.label}.")
}

fn itemized(motives: Motives) -> Text {
  parts: List<(Str, Int)> = [
    (if motives.liking > 0 { "loves it" } else { "dislikes it" }, motives.liking),
    ("tired", motives.tiredness),
    ("named by you", motives.call),
  ]

  var text = "zeal {motives.zeal}"
  for (label, weight) in parts {
    if weight != 0 {
      text.add(", {label} {if weight > 0 { "+" } else { "" }}{weight}")
    }
  }

  text
}
