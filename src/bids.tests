// The bids that are printed in whole games, checked against the tests' own wording of each auction.
import random
import ./arms { Arm, reaches }
import ./bidding { Auction }
import ./heads { careless_line }
import ./helpers { unwrapped }
import ./page { listed }
import ./rules { Onlooker }
import ./session { Session }

// What the head should be told of an auction, on one line.
pub fn true_account(auction: Auction) -> Text {
  var sentences =
    Arm.all.filter_map(arm => true_reason(auction, arm).map(why => "{arm.label} {why}"))
  too_far = Arm.all.filter(arm => not reaches(arm, auction.job.chore.place))
  sentences.push(listed(too_far.map(arm => "{arm.label}")))
  "{sentences.join(" ")} can't reach {auction.job.chore.place.label}."
}

fn true_reason(auction: Auction, arm: Arm) -> Text? {
  motives = match auction.bid(arm) {
    :out_of_reach => return none
    :asleep => return "is asleep"
    :busy => return "is busy with another job until the next turn"
    :tied(lever) => return "can't let go of {lever.label}"
    :able(offer) => offer
  }

  var total = motives.zeal, sum = "zeal {motives.zeal}"
  for (label, weight) in [
    ("loves it +", max(motives.liking, 0)),
    ("dislikes it ", min(motives.liking, 0)),
    ("tired ", motives.tiredness),
    ("grudges ", motives.grudges),
    ("old scores ", motives.old_scores),
    ("thanked +", motives.cheer),
    ("promised +", motives.promise),
    ("offered a trade +", motives.trade),
    ("named by you +", motives.call),
  ] {
    total += weight
    if weight != 0 { sum.add(", {label}{weight}") }
  }

  if total <= 0 { return "is unwilling at {total}: {sum}" }
  "is {if auction.winner == arm { "the most " } else { "" }}willing at {total}: {sum}"
}

test "every job that nobody takes is explained truly, and \"why\" explains the rest" {
  seed = each(0..10)
  var session = Session.new(seed), rng = random.new(seed), explained = 0
  var onlooker = Onlooker {}, latest = List<(Text, Auction)>()
  for _ in 0..200 {
    line = careless_line(session.game, edit rng)
    before = copy session.game
    var trial = copy before
    onlooker.watch(edit trial, line)
    auctions = replace(edit onlooker.auctions, [])
    if not auctions.is_empty() { latest = auctions }

    lines = session.reply(line)
    expect lines.all(printed => printed.size <= 78 and not printed.contains("$"))
    refused = auctions.map(held => held.1).filter(auction => auction.winner is none)
    explanations = lines.join("\n").split_text("\nNobody will ").list()[1..]
    expect explanations.size == refused.size
    for at, auction in refused {
      (_, some(reasons)) = explanations[at].cut_text(":\n") else panic("{explanations[at]}")
      expect unwrapped([reasons]).starts_with(true_account(auction))
    }

    accounts = latest.map(((heading, auction)) => "{heading}: {true_account(auction)}")
    why = unwrapped(session.reply("why"))
    expect why.starts_with(accounts.join(" "))
    explained += refused.size

    // Each job that an arm was given in this turn has its account, whatever it came from.
    if session.game.shift.now.day == before.shift.now.day and not auctions.is_empty() {
      for arm in Arm.all {
        jobs = session.game.body.temper(arm).jobs - before.body.temper(arm).jobs
        expect why.count("{arm.label} is the most willing") == jobs
      }
    }
  }

  expect explained > 0
}
