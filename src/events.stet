// What can happen. The game reports these, and the narrator puts them into words.
import ./amends { Reaction }
import ./arms { Arm }
import ./bidding { Auction }
import ./body { Body, Nap }
import ./cabin { Chore, Lever, Thing }
import ./hands { Hands }
import ./memory { Grievance }
import ./probation { Standing }
import ./railway { Service }
import ./relay { Relay }
import ./shifts { Shift, When }
import ./trading { Settlement }
import ./troubles { Trouble }
import ./visitors { Visitor }

pub type Event =
  | hitch(Hitch)
  | haggled(Settlement)
  | handed_over(Lever, from: Arm, to: Arm)
  | relief_sought(Arm, Lever, Auction)
  | relief_found(Arm, Lever, Auction)  // The arm needed one to do another job.
  | wrong_lever(Arm, has: Lever?, named: Lever, its_holder: Arm?)  // A relief was refused.
  | ached(Arm, Lever)
  | repaid(debtor: Arm, creditor: Arm)
  | put_down(Arm, Thing)
  | fetched(Relay)
  | done(Arm, Chore)
  | botched(Arm, Chore)
  | wronged(Arm, Grievance)
  | reacted(Arm, Reaction)
  | dropped_off(Arm)
  | nap_refused(under_way: Nap)
  | woke(Arm)
  | idled
  | stove_went_out
  | got_thirsty
  | cat_got_hungry
  | train_offered(Service)
  | train_diverted(Service)
  | train_held_up(Service)
  | train_in_sight(Service)
  | train_wants_token(Service)
  | train_passed(Service, turns_late: Int)
  | visitor_arrived(Visitor)
  | visitor_pleased(Visitor)
  | visitor_gave_up(Visitor)
  | shift_ended(Shift, Body, marks_this_week: Int)
  | week_ended(Standing)
  | day_began(When)
  | story_went_on(Trouble, When)

// How some events left the cabin, as far as the narrator and its advice need to know.
pub data Situation { body: read Body, hands: read Hands, is_thirsty: Bool }

// Why a wish wasn't put to the arms at all.
pub table Hitch   | reason: Str {
  stove_roaring   | "The stove is roaring already."
  kettle_full     | "The kettle is full already."
  tea_made        | "There's tea in the pot, and you aren't thirsty yet."
  stove_out       | "The stove is out. Someone will have to stoke the stove first."
  pot_empty       | "The pot is empty. Someone will have to make tea first."
  mug_dirty       | "There's one mug, and it's dirty. Someone will have to wash the mug first."
  mug_clean       | "The mug is as clean as it has ever been."
  floor_dry       | "The floor is dry, or as dry as you like it."
  cat_full        | "The cat has eaten, whatever it may have told you."
  cat_on_desk     | "The cat is sitting on the paperwork. Someone will have to feed the cat first."
  bell_silent     | "The bell isn't ringing."
  bell_unanswered | "The frame stays locked until someone answers the bell."
  no_train        | "The frame stays locked while there's no train."
  lever_pulled    | "That's in hand already."
  no_lever_held   | "Whoever you mean isn't holding a lever."
  nap_on_lever    | "No arm naps until another has taken over its lever."
  points_unwanted | "This train goes straight on, and would like to keep it that way."
  signal_locked   | "The signal stays locked until the train's other levers are held."
  token_unwanted  | "There's no driver near enough who wants the token."
  log_complete    | "The register is up to date."
  log_behind      | "He mustn't see it like this. Someone will have to log the train first."
  no_visitor      | "There's nobody there, though it's a kind thought."
  wrong_welcome   | "That isn't what your visitor came for."
  beak_busy       | "You've only one beak, so it's one kindness in a turn."
  no_shrimps      | "The shrimp jar is empty. Some visitors bring more."
}
