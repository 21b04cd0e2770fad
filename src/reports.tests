import ./bidding { Call, Job }
import ./body { Promise }
import ./hands { Hands }
import ./helpers { give_grievances }
import ./shifts { When }

fn printed_bids(auction: Auction) -> Text {
  var page = Page.new()
  bids(edit page, auction)
  page.lines.join("\n")
}

test "a job that nobody takes is put down to the true reason for each arm" {
  var body = Body.new(), hands = Hands.new()
  hands.pull(:fenella, :gates)
  for arm in [Arm.admiral, :gus] { body.temper(arm).tire(12) }
  body.temper(:hilda).is_busy = true
  body.temper(:beryl).tire(6)
  give_grievances(edit body, :dot, open: 2)

  expect printed_bids(bidding.auction(body, hands, Job { chore: :mop })) == """
      Beryl     is unwilling at 0: zeal 5, dislikes it -2, tired -3
      Dot       is unwilling at -1: zeal 5, dislikes it -2, grudges -4
      Fenella   can't let go of the gate lever
      Hilda     is busy with another job until the next turn
    Admiral, Clive, Eustace and Gus can't reach the door.
    """
}

test grounds {
  objection(1, 2) => "1 open grievance"
  objection(0, 3) => "3 grievances this week, forgiven or not"
  objection(2, 4) => "2 open grievances and 4 grievances this week, forgiven or not"
}

fn objection(open: Size, this_week: Size) -> Objection {
  Objection { open, this_week, recalled: Grievance { wrong: :pressed(:mop), when: When {} } }
}

test "every motive is shown under its own name" {
  var body = Body.new()
  give_grievances(edit body, :gus, open: 3)
  body.temper(:gus).tire(2)
  body.temper(:gus).is_cheered = true
  body.temper(:gus).promise = Promise { chore: :feed, to: :clive }
  body.temper(:clive).tire(2)
  job = Job { chore: :feed, call: Call { arm: :gus, tone: :ordered }, tempted: :gus }

  expect printed_bids(bidding.auction(body, Hands.new(), job)) == """
      Clive     is willing at 1: zeal 4, dislikes it -2, tired -1
      Eustace   is willing at 6: zeal 3, loves it +3
      Gus       is the most willing at 18: zeal 2, loves it +3, tired -1, grudges
                -6, thanked +2, promised +5, offered a trade +3, named by you +10
    Admiral, Beryl, Dot, Fenella and Hilda can't reach the cat's basket.
    """
}
