test "every chore can be wished for in the game's own words" {
  chore = each(Chore.all)
  expect parse(chore.wish) == [job(chore)]
}

test "other ways of putting it" {
  expect parse("Could somebody put the KETTLE on?") == [job(:brew)]
  expect parse("give the vicar some tea") == [job(:serve)]
  expect parse("do the washing-up") == [job(:wash)]
}

test "an arm can be ordered" {
  expect parse(each("Gus must stoke the stove", "Gus, coal, now!", "Gus, stoke it. I insist."))
    == [job(:stoke, Call { arm: :gus, tone: :ordered })]
}

test "naming a thing isn't always a wish for its chore" {
  expect parse(each("where is the kettle?", "look at the stove")) == [:question(:look)]
  expect parse(each("pass the kettle to Dot", "Beryl, put down the mop")) fails :meddling
  expect parse("let the train pass") == [:wish(:set_road(none))]
  expect parse("drop the signal") == [:wish(:relieve(:of(:signal), none))]
}
