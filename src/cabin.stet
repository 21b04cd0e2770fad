// The cabin's fittings, and the chores that can be done in it.

// The places stand in a ring around the octopus, in this order.
pub table Place | label: Str {
  frame         | "the lever frame"
  window        | "the window"
  door          | "the door"
  sink          | "the sink"
  stove         | "the stove"
  basket        | "the cat's basket"
  desk          | "the desk"
  shelf         | "the bell shelf"
}

// What can be carried about, and where it is when the game begins.
pub table Thing | label: Str        | home: Place {
  token         | "the token"       | :shelf
  flag          | "the flag"        | :desk
  pen           | "the pen"         | :desk
  register      | "the register"    | :desk
  kettle        | "the kettle"      | :stove
  mug           | "the mug"         | :desk
  shovel        | "the shovel"      | :door
  mop           | "the mop"         | :basket
  sardines      | "the sardine tin" | :sink
}

// The levers are sprung, so one stays pulled only while an arm holds it.
pub table Lever | label: Str {
  gates         | "the gate lever"
  points        | "the points lever"
  signal        | "the signal lever"
}

// `wish` is both how the game names a chore and something that the player can type.
pub table Chore | wish: Str             | noun: Str          | place: Place | tool: Thing? {
  bell          | "answer the bell"     | "the bell"         | :shelf       | none
  gates         | "close the gates"     | "the gates"        | :frame       | none
  points        | "set the points"      | "the points"       | :frame       | none
  signal        | "pull the signal"     | "the signal"       | :frame       | none
  token         | "hold out the token"  | "the token"        | :window      | some(:token)
  wave          | "wave the flag"       | "the flag-waving"  | :window      | some(:flag)
  chat          | "have a chat"         | "the small talk"   | :door        | none
  sign          | "sign for the parcel" | "the signing"      | :door        | some(:pen)
  show          | "show the register"   | "the inspection"   | :door        | some(:register)
  serve         | "serve tea"           | "the serving"      | :door        | some(:mug)
  mop           | "mop the floor"       | "the mopping"      | :door        | some(:mop)
  fill          | "fill the kettle"     | "the kettle"       | :sink        | some(:kettle)
  wash          | "wash the mug"        | "the washing-up"   | :sink        | some(:mug)
  brew          | "make tea"            | "the tea"          | :stove       | some(:kettle)
  stoke         | "stoke the stove"     | "the coal"         | :stove       | some(:shovel)
  feed          | "feed the cat"        | "the cat's dinner" | :basket      | some(:sardines)
  log           | "log the train"       | "the paperwork"    | :desk        | some(:pen)
}

pub fn Chore.lever(self) -> Lever? {
  match self {
    :gates => :gates
    :points => :points
    :signal => :signal
    else => none
  }
}

pub fn Lever.chore(self) -> Chore {
  match self {
    :gates => :gates
    :points => :points
    :signal => :signal
  }
}

test "a lever's chore pulls that lever, at the frame" {
  lever = each(Lever.all)
  expect lever.chore().lever() == lever and lever.chore().place == :frame
}
