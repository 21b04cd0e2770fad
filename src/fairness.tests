import ./bidding { Call, Job }
import ./cabin { Chore }
import ./hands { Hands }

fn wrongs_of(body: Body, chore: Chore, call: Call? = none) -> List<(Arm, Wrong)> {
  wrongs(body, bidding.auction(body, Hands.new(), Job { chore, call }))
}

test "a job that fresh arms settle among themselves wrongs nobody" {
  expect wrongs_of(Body.new(), each(Chore.all)) == []
}

test "it's unfair to talk an unwilling arm into a job, but not a willing one" {
  expect wrongs_of(Body.new(), :stoke, Call { arm: :gus, tone: :asked })
    == [(:gus, :pressed(:stoke))]
  expect wrongs_of(Body.new(), :stoke, Call { arm: :beryl, tone: :asked }) == []
}

test "it's unfair to order an arm to do what it dislikes" {
  expect wrongs_of(Body.new(), :stoke, Call { arm: :beryl, tone: :ordered })
    == [(:beryl, :pressed(:stoke))]
  expect wrongs_of(Body.new(), :stoke, Call { arm: :eustace, tone: :ordered }) == []
}

test "it's unfair to give away a job that an arm loves and would have had" {
  expect wrongs_of(Body.new(), :bell, Call { arm: :admiral, tone: :asked })
    == [(:clive, :passed_over(:bell, :admiral))]
}

test "it's unfair to leave one arm to do it all, unless that arm loves it" {
  var body = Body.new()
  body.temper(:beryl).jobs = 3
  body.temper(:eustace).jobs = 1
  expect wrongs_of(body, :fill) == []

  body.temper(:beryl).jobs = 4
  expect wrongs_of(body, :fill) == [(:beryl, :overworked(:fill, :hilda))]
  expect wrongs_of(body, :brew) == []
}

test "it's unfair to be left with a second disliked job in one shift" {
  var body = Body.new()
  body.work(:beryl, :mop)
  body.temper(:beryl).rest(3)
  expect wrongs_of(body, :wash) == [(:beryl, :lumbered(:wash))]

  body.pass_night()
  expect wrongs_of(body, :wash) == []
}
