// The housekeeping: stove, tea, mug, floor and cat. Its times are counted in turns.
import ./cabin { Chore }
import ./events { Event, Hitch }

const coal_lasts = 14
const roaring_above = 10
const tea_lasts = 13
const sardines_last = 22

pub type Household {
  pub readonly coal_left: Size = 11,
  pub readonly until_thirsty: Size = 0,
  pub readonly until_cat_hungry: Size = 15,
  pub readonly is_kettle_full: Bool = false,
  pub readonly has_tea_in_pot: Bool = false,
  pub readonly is_mug_dirty: Bool = false,
  pub readonly is_floor_wet: Bool = false,
}

pub fn Household.new() -> Household { Household {} }

pub fn Household.is_thirsty(self) -> Bool { @until_thirsty == 0 }

pub fn Household.needs(self) -> List<Chore> {
  var needs = List<Chore>()
  if @coal_left == 0 { needs.push(:stoke) }
  if @is_thirsty() { needs.push(:brew) }
  if @until_cat_hungry == 0 { needs.push(:feed) }
  if @is_mug_dirty { needs.push(:wash) }
  if @is_floor_wet { needs.push(:mop) }
  needs
}

pub fn Household.hitch(self, chore: Chore) -> Hitch? {
  match chore {
    :stoke if @coal_left > roaring_above => :stove_roaring
    :fill if @is_kettle_full => :kettle_full
    :brew if @has_tea_in_pot and not @is_thirsty() => :tea_made
    :brew if @coal_left == 0 => :stove_out
    :serve if not @has_tea_in_pot => :pot_empty
    :serve if @is_mug_dirty => :mug_dirty
    :wash if not @is_mug_dirty => :mug_clean
    :mop if not @is_floor_wet => :floor_dry
    :feed if @until_cat_hungry > sardines_last / 2 => :cat_full
    :log if @until_cat_hungry == 0 => :cat_on_desk
    else => none
  }
}

pub fn Household.finish(edit self, chore: Chore) {
  match chore {
    :stoke => @coal_left = coal_lasts
    :fill => @is_kettle_full = true
    :brew => {
      @is_kettle_full = false
      @has_tea_in_pot = true
      @until_thirsty = tea_lasts
    }
    :serve => {
      @has_tea_in_pot = false
      @is_mug_dirty = true
    }
    :wash => @is_mug_dirty = false
    :mop => @is_floor_wet = false
    :feed => @until_cat_hungry = sardines_last
    else => {}
  }
}

pub fn Household.wet_floor(edit self) { @is_floor_wet = true }

pub fn Household.tick(edit self, edit events: List<Event>) {
  if count_down(edit @coal_left) { events.push(:stove_went_out) }
  if count_down(edit @until_thirsty) { events.push(:got_thirsty) }
  if count_down(edit @until_cat_hungry) { events.push(:cat_got_hungry) }
}

// Returns whether the time has just run out.
fn count_down(edit turns: Size) -> Bool {
  if turns == 0 { return false }
  turns -= 1
  turns == 0
}

test "tea is served from a full pot, in a clean mug" {
  var household = Household.new()
  expect household.hitch(:serve) == :pot_empty
  for chore in [Chore.brew, :serve, :brew] { household.finish(chore) }
  expect household.hitch(:serve) == :mug_dirty and household.needs() == [:wash]
  household.finish(:wash)
  expect household.hitch(:serve) is none
}
