// Finds the shared values that can be made where they're read, and would give the same there.
//
// A load only gives the same until memory is next written. The group runs the text in order, both
// arms of an `if` included, so that's at the next `store` or `atomic_add` in the text, or in a loop
// that's around the read but not the load. Times are those of `timeline`, in which a read in such a
// loop lasts until its end.

must not panic

import ./draft { Bank, Draft }
import ./flow { Flow }
import ./limits { TooLarge }
import ./moving { Room, whole_register }
import ./ssa { Step, is_repeat }
import ./timeline { shared_releases, start_time }

// Whether a value can be made where it's read, and if so, what kind of value it is.
pub type Role =
  | held
  | source       // A look-up, or arithmetic on literals alone. Calculations start from these.
  | index        // It leads to a look-up's index, whether it's arithmetic or a look-up itself.
  | calculation  // It reads only literals and values that aren't held.

// What's made again: just settings, or the look-ups at other shared indexes too.
pub type Scope = settings | look_ups

// Returns the role of each value.
pub fn roles_for(scope: Scope, draft: Draft, flow: Flow) -> List<Role> fails TooLarge {
  proved require draft.fits(flow)
  claim if succeeds { result.size == draft.banks.size }

  match scope {
    :settings => roles_for_settings(draft, proof_only(flow))
    :look_ups => roles_for_look_ups(draft, flow)
  }
}

// Holds everything that doesn't come from settings and literals alone. A setting whose index isn't
// a literal counts as a calculation here.
fn roles_for_settings(draft: Draft, flow: ProofOnly<Flow>) -> List<Role> {
  proved require draft.fits(flow)
  claim result.size == draft.banks.size

  var roles = List.filled(draft.banks.size, Role.held)
  for step in draft.ssa.steps.items {
    if step.op.kind is not :calculation { continue }
    if step.inputs().all(input => draft.banks[input] is :literal) {
      roles[step.result] = :source
    } else if step.inputs()
        .all(input => draft.banks[input] is :literal or roles[input] is not :held) {
      roles[step.result] = :calculation
    }
  }

  roles
}

// Also frees the look-ups at shared indexes. The merges and votes that those start from are held.
fn roles_for_look_ups(draft: Draft, flow: Flow) -> List<Role> fails TooLarge {
  proved require draft.fits(flow)
  claim if succeeds { result.size == draft.banks.size }

  Draft { ssa, banks, .. } = draft
  var chooser = Chooser {
    usages: usages_of(draft, flow),
    reads: ssa.read_counts(flow),
    roles: List.filled(banks.size, Role.held),
    rooms: List<Room>.filled(banks.size, whole_register),
    deadlines: next_writes(draft, flow),
  }

  for step in ssa.steps.items {
    if can_be_repeated(step, banks) { chooser.consider(step, banks) }
  }

  chooser.roles
}

pub fn is_shared_look_up(step: Step, banks: [Bank]) -> Bool {
  proved require step.result < banks.size

  step.op is :uniform | :load and banks[step.result] is :shared
}

fn can_be_repeated(step: Step, banks: [Bank]) -> Bool {
  proved require step.result < banks.size

  step.op.kind is :calculation | :memory_read and banks[step.result] is :shared
}

// ## Choosing the look-ups that can move

// Each list has an item for each value. For one that can move, `rooms` has the room that's taken by
// the held values that it comes from, and `deadlines` has the last time at which it can be made.
type Chooser {
  usages: List<Usage>,
  reads: List<u32>,
  roles: List<Role>,
  rooms: List<Room>,
  deadlines: List<Int>,
}
  claim @usages.size == @reads.size == @roles.size == @rooms.size == @deadlines.size

spec fn Chooser.knows(self, step: Step) -> Bool {
  step.result < @roles.size and every operand in step.operands { operand < @roles.size }
}

// Gives a step's result a role, unless it has to be held. Its operands already have theirs.
fn Chooser.consider(edit self, step: Step, banks: [Bank]) {
  proved require @knows(step) and banks.size == @roles.size
  claim @roles.size == old @roles.size

  usage = @usages[step.result]
  role = role_if_moved(step, banks, usage)
  if role is :calculation and @reads_held_value(step, banks) { return }
  room = @room_if_moved(step, banks) else return
  deadline = @deadline_of(step)
  if usage.last_making() > deadline { return }

  @roles[step.result] = role
  @rooms[step.result] = room
  @deadlines[step.result] = deadline
}

fn role_if_moved(step: Step, banks: [Bank], usage: Usage) -> Role {
  proved require step.result < banks.size
    and every operand in step.operands { operand < banks.size }

  if usage.is_for_index { return :index }
  is_source = is_shared_look_up(step, banks) or step.inputs().all(input => banks[input] is :literal)
  if is_source { :source } else { :calculation }
}

fn Chooser.reads_held_value(self, step: Step, banks: [Bank]) -> Bool {
  proved require @knows(step) and banks.size == @roles.size

  step.inputs().any(input => banks[input] is not :literal and @roles[input] is :held)
}

// A value that's made later keeps the held values that it comes from for longer. Each of those is
// charged to its readers equally. Returns none if they'd take more room than the value does itself.
fn Chooser.room_if_moved(self, step: Step, banks: [Bank]) -> Room? {
  proved require @knows(step) and banks.size == @roles.size

  var room = 0
  for i, input in step.inputs() {
    if banks[input] is :literal or is_repeat(step, i) { continue }
    is_there_anyway =
      @roles[input] is :held and @usages[input].last_read >= @usages[step.result].last_use
    if not is_there_anyway { room += @rooms[input] / max(@reads[input], 1) }
  }

  Room.of(room)
}

// An operand that moves is made along with the value, so its deadline counts too.
fn Chooser.deadline_of(self, step: Step) -> Int {
  proved require @knows(step)

  var deadline = @deadlines[step.result]
  for input in step.inputs() {
    if @roles[input] is not :held { deadline = min(deadline, @deadlines[input]) }
  }

  deadline
}

// ## When values are read, and memory is written

const no_deadline = Int.max_value()

// Returns the time of the first write to memory after each load. A write reads its operands first,
// so a load can still be made again for it.
fn next_writes(draft: Draft, flow: Flow) -> List<Int> {
  proved require draft.fits(flow)
  claim result.size == draft.banks.size

  var times = List.filled(draft.banks.size, no_deadline), next_write = no_deadline
  for block in reverse 0..flow.blocks.size {
    for index, step in reverse draft.ssa.steps.row(block) {
      if step.op is :load { times[step.result] = next_write }
      if step.op is :store | :atomic_add { next_write = start_time(draft.ssa, block) + index }
    }
  }

  times
}

// `last_read` is the time at which a value is last read, and `last_use` also counts the reads of
// what's worked out from it.
type Usage { last_read: u32 = 0, last_use: u32 = 0, is_for_index: Bool = false }

// The last time at which a value would be made, if it moved. For an index, that's as late as its
// entries are read, since it's better to hold one index across a write than all of those.
fn Usage.last_making(self) -> u32 {
  if @is_for_index { @last_use } else { @last_read }
}

fn usages_of(draft: Draft, flow: Flow) -> List<Usage> fails TooLarge {
  proved require draft.fits(flow)
  claim if succeeds { result.size == draft.banks.size }

  Draft { ssa, banks, .. } = draft
  releases = shared_releases(ssa, flow, banks)
  var usages = List.filled(banks.size, Usage {})
  for time in 0..releases.count() {
    for value in releases.row(time) {
      usages[value] = Usage { last_read: u32(time), last_use: u32(time) }
    }
  }

  for step in reverse ssa.steps.items {
    if not can_be_repeated(step, banks) { continue }
    Usage { last_use, is_for_index, .. } = usages[step.result]
    for input in step.inputs() {
      edit usage = usages[input]
      usage.last_use = max(usage.last_use, last_use)
      if is_for_index or is_shared_look_up(step, banks) { usage.is_for_index = true }
    }
  }

  usages
}
