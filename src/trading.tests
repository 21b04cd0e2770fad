import ./body { Promise }

test "an arm that dislikes its job trades it for one that it doesn't mind" {
  settlement = negotiate(Body.new(), Hands.new(), Job { chore: :stoke })
  expect settlement.trade == Trade { debtor: :beryl, taker: :eustace, in_return: :fill }
  expect settlement.auction.winner == :eustace
}

test "there's no trade for a job that's liked, by an arm that's named, or on credit" {
  var body = Body.new()
  expect negotiate(body, Hands.new(), Job { chore: :brew }).trade is none
  named = Job { chore: :stoke, call: Call { arm: :beryl, tone: :asked } }
  expect negotiate(body, Hands.new(), named).trade is none

  body.temper(:beryl).promise = Promise { chore: :serve, to: :hilda }
  expect negotiate(body, Hands.new(), Job { chore: :stoke }).trade is none
}

test "an arm that's tired of a job trades it, unless it loves it" {
  var body = Body.new()
  body.temper(:beryl).tire(4)
  body.temper(:hilda).is_busy = true
  expect negotiate(body, Hands.new(), Job { chore: :fill }).trade
    == Trade { debtor: :beryl, taker: :eustace, in_return: :brew }

  body.temper(:beryl).tire(6)
  tea = negotiate(body, Hands.new(), Job { chore: :brew })
  expect tea.auction.winner == :beryl and tea.trade is none
}
