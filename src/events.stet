// What can happen. The game reports these, and the narrator puts them into words.
import ./arms { Arm }
import ./bidding { Auction }
import ./cabin { Chore, Thing }
import ./relay { Relay }

pub type Event =
  | hitch(Hitch)
  | haggled(Auction)
  | put_down(Arm, Thing)
  | fetched(Relay)
  | done(Arm, Chore)
  | botched(Arm, Chore)
  | idled
  | stove_went_out
  | got_thirsty
  | cat_got_hungry

// Why a wish wasn't put to the arms at all.
pub table Hitch | reason: Str {
  stove_roaring | "The stove is roaring already."
  kettle_full   | "The kettle is full already."
  tea_made      | "There's tea in the pot, and you aren't thirsty yet."
  stove_out     | "The stove is out. Someone will have to stoke the stove first."
  pot_empty     | "The pot is empty. Someone will have to make tea first."
  mug_dirty     | "There's one mug, and it's dirty. Someone will have to wash the mug first."
  mug_clean     | "The mug is as clean as it has ever been."
  floor_dry     | "The floor is dry, or as dry as you like it."
  cat_full      | "The cat has eaten, whatever it may have told you."
  cat_on_desk   | "The cat is sitting on the paperwork. Someone will have to feed the cat first."
}
