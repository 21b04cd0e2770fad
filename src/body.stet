// How each arm is feeling.
import ./arms { Arm, liking, skill }
import ./cabin { Chore }
import ./calendar { weekday_of }
import ./memory { Grievance, Memory }
import ./relay { Feud }
import ./shifts { When }
import ./troubles { trouble_on }

const exhausted = 12
const frost_adds = 2

pub type Tiredness = Int where 0 <= it <= exhausted

pub data Promise { chore: Chore, to: Arm }

pub data Temper {
  tiredness: Tiredness = 0,
  memory: Memory = Memory.new(),
  promise: Promise? = none,
  has_done_dirty_work: Bool = false,  // A chore that it dislikes, in this shift.
  turns_on_lever: Size = 0,
  apology_at: When? = none,  // The last one that was accepted.
  deserves_thanks: Bool = false,
  is_cheered: Bool = false,  // This lasts until its next job.
  jobs: Size = 0,            // This counts the current shift's.
  is_busy: Bool = false,     // An arm has time for one wish in a turn.
}

pub fn Temper.tire(edit self, amount: Size) { @tiredness = min(@tiredness + amount, exhausted) }

pub fn Temper.rest(edit self, amount: Size) { @tiredness = max(@tiredness - amount, 0) }

pub data Nap { arm: Arm, until: When }

// The arms know what day it is, since its trouble can change how they tire and how they bid.
pub data Body {
  tempers: [Temper; 8],
  day: Size = 0,
  nap: Nap? = none,  // Only one arm sleeps at a time.
}

pub fn Body.new() -> Body { Body { tempers: [Temper {}; 8] } }

pub fn Body.temper(self, arm: Arm) -> edit Temper { @tempers[Int(arm)] }

pub fn Body.is_asleep(self, arm: Arm) -> Bool { @nap?.arm == arm }

pub spec fn Body.grievances(self, arm: Arm) -> [Grievance] { @tempers[Int(arm)].memory.grievances }

pub spec fn keeps_grievances(before: Body, after: Body) -> Bool {
  every arm: Arm { before.grievances(arm).is_prefix_of(after.grievances(arm)) }
}

// Each of these arms has done one more job, and no other arm has.
pub spec fn gives_jobs(before: Body, after: Body, workers: [Arm?]) -> Bool {
  every arm: Arm {
    after.tempers[Int(arm)].jobs == before.tempers[Int(arm)].jobs + workers.count_of(arm)
  }
}

pub fn Body.sulkers(self) -> List<Arm> {
  Arm.all.filter(arm => not @temper(arm).memory.unforgiven().is_empty())
}

pub fn Body.feuds(self) -> List<Feud> {
  Arm.all.flat_map(sulker => {
    targets = @temper(sulker).memory.unforgiven().filter_map(grievance => grievance.wrong.culprit())
    targets.map(target => Feud { sulker, target })
  })
}

pub fn Body.work(edit self, arm: Arm, chore: Chore) {
  proved require not @is_asleep(arm)

  // A job adds 3 tiredness, or 2 for an expert, and 2 more on a lever on Tuesday, up to 12.
  spec is_tuesday = weekday_of(old @day) == :tuesday
  spec frost = if is_tuesday and chore is :gates | :points | :signal { 2 } else { 0 }
  spec effort = frost + if skill(arm, chore) == :deft { 2 } else { 3 }
  claim @tempers[Int(arm)].tiredness == min((old @tempers)[Int(arm)].tiredness + effort, 12)

  is_frozen = trouble_on(@day) == :frost and chore.lever() is not none
  edit temper = @temper(arm)
  temper.jobs += 1
  temper.deserves_thanks = true
  temper.is_cheered = false
  temper.tire(if skill(arm, chore) == :deft { 2 } else { 3 })
  if is_frozen { temper.tire(frost_adds) }
  if liking(arm, chore) == :dislikes { temper.has_done_dirty_work = true }
}

// Ends any nap, and returns the arm that woke.
pub fn Body.wake(edit self) -> Arm? {
  nap = try @nap.take()
  @temper(nap.arm).tiredness = 0
  nap.arm
}

// The night between two shifts.
pub fn Body.pass_night(edit self) {
  @day += 1
  for edit temper in @tempers {
    temper.tiredness = 0
    temper.jobs = 0
    temper.has_done_dirty_work = false
  }
}

test "work is more tiring for an arm that's no expert" {
  var body = Body.new()
  body.work(:eustace, :feed)
  body.work(:gus, :stoke)
  expect body.temper(:eustace).tiredness == 2 and body.temper(:gus).tiredness == 3
}
