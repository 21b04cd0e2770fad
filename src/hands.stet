// Who is holding what. Nothing is picked up, passed or let go of except through this module.
import ./arms { Arm, can_meet, reaches }
import ./cabin { Lever, Place, Thing }

pub type Grip = empty | thing(Thing) | lever(Lever)

// Each arm has one grip, so it can't hold two things. `rests` has where each thing was last put
// down, which only matters while nobody holds it.
pub type Hands { grips: [Grip; 8], rests: [Place; 9] }
  // Nothing is in two arms at once.
  claim every one: Arm, other: Arm {
    if one != other and @grips[Int(one)] != :empty { @grips[Int(one)] != @grips[Int(other)] }
  }
  // Whoever holds a lever can reach the frame.
  claim every arm: Arm {
    if @grips[Int(arm)] is :lever(_) { reaches(arm, :frame) }
  }
  // A lever that has been pulled is always in some arm, until the levers are put back.
  claim every method except [put_levers_back] { keeps_levers(old self, self) }

pub spec fn keeps_levers(before: Hands, after: Hands) -> Bool {
  every lever: Lever {
    if before.is_pulled(lever) { after.is_pulled(lever) }
  }
}

// Each arm has the lever that it had, if any.
pub spec fn has_same_levers(before: Hands, after: Hands) -> Bool {
  every arm: Arm { after.lever_of(arm) == before.lever_of(arm) }
}

// Every other lever is with the arm that had it, if any.
pub spec fn moves_only(before: Hands, after: Hands, moved: Lever) -> Bool {
  every arm: Arm, lever: Lever {
    if lever != moved {
      (after.lever_of(arm) == lever) == (before.lever_of(arm) == lever)
    }
  }
}

// No lever has moved, apart from any that the holder had.
pub spec fn moves_only_that_of(before: Hands, after: Hands, holder: Arm) -> Bool {
  match before.lever_of(holder) {
    some(lever) => moves_only(before, after, lever)
    none => has_same_levers(before, after)
  }
}

pub fn Hands.new() -> Hands {
  var rests = [Place.frame; 9]
  for at, thing in Thing.all { rests[at] = thing.home }
  Hands { grips: [Grip.empty; 8], rests }
}

pub fn Hands.grip(self, arm: Arm) -> Grip { @grips[Int(arm)] }

pub fn Hands.lever_of(self, arm: Arm) -> Lever? {
  if @grip(arm) is :lever(lever) { lever } else { none }
}

pub fn Hands.holder(self, held: Grip) -> Arm? { Arm.all.first_where(arm => @grip(arm) == held) }

pub fn Hands.is_pulled(self, lever: Lever) -> Bool { @grips.has(:lever(lever)) }

pub fn Hands.resting_place(self, thing: Thing) -> Place { @rests[Int(thing)] }

// Returns what was put down, if anything. A lever isn't something that can be put down.
pub fn Hands.put_down(edit self, arm: Arm) -> Thing? {
  :thing(thing) = @grip(arm) else return none
  @grips[Int(arm)] = :empty
  @rests[Int(thing)] = arm.perch
  thing
}

pub fn Hands.pick_up(edit self, arm: Arm, thing: Thing) {
  proved require @grip(arm) == :empty, @holder(:thing(thing)) is none
  proved require reaches(arm, @resting_place(thing))
  claim @grip(arm) == :thing(thing)

  @grips[Int(arm)] = :thing(thing)
}

// Passes a thing, or hands a lever over.
pub fn Hands.pass(edit self, from: Arm, to: Arm) {
  proved require @grip(from) != :empty, @grip(to) == :empty, can_meet(from, to)
  proved require @lever_of(from) is none or reaches(to, :frame)
  claim @grip(to) == (old self).grip(from) and @grip(from) == :empty
  claim keeps_levers(self, old self)  // It pulls no lever.

  @grips[Int(to)] = @grips[Int(from)]
  @grips[Int(from)] = :empty
}

pub fn Hands.pull(edit self, arm: Arm, lever: Lever) {
  proved require @grip(arm) == :empty, not @is_pulled(lever), reaches(arm, :frame)
  claim @grip(arm) == :lever(lever)

  @grips[Int(arm)] = :lever(lever)
}

pub fn Hands.put_levers_back(edit self) {
  for edit grip in @grips {
    if grip is :lever(_) { grip = :empty }
  }
}

// The levers never tie up every arm that can reach a place.
pub proof fn leaves_an_arm_for(hands: Hands, place: Place) {
  claim any arm: Arm { reaches(arm, place) and hands.lever_of(arm) is none }
}
