// How the server's memory is shared out.
//
// Whichever task asks for memory when there's none left is stopped, and that could be somebody
// else's connection. So a comparison is only accepted while there's room for all that the running
// ones may still need, both to simulate and to report.
import runtime
import semaphore { Semaphore }
import tasks
import server/config
import ./plan { Plan }
import ./protocol { max_line_size }

// The listener goes by this to decide when the server is full.
pub const per_connection = max_line_size

pub fn has_room_for_comparison() -> Bool {
  config.has_memory_for_growth((kept_for_simulating() else 0) + Headroom.total())
}

// Simulating

// All connections share this. It has a permit for each turn that fits in memory.
pub shared port Workspaces = Semaphore

const per_turn = 32 << 20

// Returns none if the process has no limit.
fn kept_for_simulating() -> Int? { runtime.read(:memory_limit).map(limit => limit / 4) }

pub fn new_workspaces() -> Semaphore {
  bytes = kept_for_simulating() else return Semaphore(tasks.unlimited)
  Semaphore(max(bytes / per_turn, 1))
}

// Reporting

// About how many bytes a report takes for a `SkillStanding` with the longest name, and a `Period`.
const per_skill_standing = 320
const per_period = 64

// Returns about how many bytes the skills take in one of the plan's reports.
pub fn for_skills(plan: Plan) -> Size {
  plan.rosters.size * plan.skills.size * (per_skill_standing + per_period * plan.periods())
}

// Memory that running comparisons don't use yet, but may need at any time. While a client is slow
// to read, its connection holds the reports that it's sending as well as the latest ones. Reports
// by skill are large enough that new work has to leave room for that.
pub shared port Headroom = Promises { promise, release, total }

pub type Promises { bytes: Map<Int, Size> = Map(), next_id: Int = 0, sum: Int = 0 }

// The room is kept until this is dropped.
pub unique type Promise { id: Int } cleanup Headroom.release(id)

pub fn Promises.new() -> Promises { Promises {} }

fn Promises.promise(edit self, bytes: Size) -> Promise {
  @next_id += 1
  @bytes[@next_id] = bytes
  @sum += bytes
  Promise { id: @next_id }
}

// A cleanup may run twice, and then the second finds nothing.
fn Promises.release(edit self, id: Int) {
  if @bytes.swap_remove(id) is some(bytes) { @sum -= bytes }
}

fn Promises.total(self) -> Int { @sum }

test "room is kept for as long as it's promised" with Headroom = Promises() {
  _first = Headroom.promise(5)
  {
    _second = Headroom.promise(7)
    expect Headroom.total() == 12
  }

  Headroom.release(2)
  expect Headroom.total() == 5
}
