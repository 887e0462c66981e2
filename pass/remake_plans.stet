// Decides which values to make again.

part of remake

// A value that reads its operands twice over can cost exponentially many steps, so costs stop at
// one that's too much for any shader.
const cost_bits = 30
const max_cost = 1 << cost_bits

type Cost = u32 where it <= max_cost

// `step` is where the value's step is. `cost` is how many steps it takes to make the value from
// what's held, and `registers` is about how many shared registers that takes.
type Plan { timing: Timing = :in_place, step: u32 = 0, cost: Cost = 0, registers: u32 = 0 }

// Returns the reaches that are worth trying, from the one that moves the least work. One of them
// repeats about as much as it can in `allowance` steps.
pub fn reaches_to_try(draft: Draft, flow: Flow, roles: [Role], allowance: Int) -> List<Reach>
    fails TooLarge {
  proved require draft.fits(flow) and roles.size == draft.banks.size

  reads = draft.ssa.read_counts(flow)
  var affordable = 0
  for bits in 0..=cost_bits {
    if total_waste(plan(draft, roles, reads, :calculations(1 << bits)), reads) > allowance { break }
    affordable = 1 << bits
  }

  // Costs count each read of a part, so they can be far too high. The last two choices ignore them.
  reaches: List<Reach> = [
    :sources,
    :calculations(0),
    :calculations(affordable),
    :calculations(max_cost),
    :from_held_indexes,
  ]

  // Plans take a lot of memory, so only the latest are kept to compare.
  var choices = List<Reach>(), latest = List<Plan>()
  for reach in reaches {
    plans = plan(draft, roles, reads, reach)
    if plans != latest { choices.push(reach) }
    latest = plans
  }

  choices
}

// Which values to move, by their roles. `sources` moves those and the indexes, and leaves the
// calculations in place, since one can take more shared registers to make than to hold.
// `calculations` moves them all, but a value that would waste more than `max_waste` steps is only
// made once, unless it reads nothing but literals.
//
// A table's row can waste fewer steps than each of its entries does, so no such limit would hold
// just the row. The last case does, by making each index that has several readers only once.
pub type Reach = sources | calculations(max_waste: Int) | from_held_indexes

fn Reach.max_waste(self, role: Role) -> Int {
  match self {
    :calculations(limit) => limit
    :from_held_indexes if role is :index => 0
    :sources | :from_held_indexes => max_cost
  }
}

fn plan(draft: Draft, roles: [Role], reads: [u32], reach: Reach) -> List<Plan> fails TooLarge {
  proved require can_be_planned(draft) and roles.size == reads.size == draft.banks.size
  claim if succeeds { are_plans_for(result, draft.ssa) }

  var plans = List.filled(draft.banks.size, Plan {})
  for index, step in draft.ssa.steps.items {
    if not step.op.has_result() { continue }
    role = roles[step.result]
    if role is :held or (role is :calculation and reach is :sources) { continue }
    var planned = plan_to_remake(step, table_number(index), plans)
    if planned.waste(reads[step.result]) > reach.max_waste(role)
        and step.inputs().any(input => draft.banks[input] is not :literal) {
      planned.timing = :at_first_use
    }

    plans[step.result] = planned
  }

  plans
}

// How many steps it adds to make a value at each of its reads, and not just once.
fn Plan.waste(self, reads: u32) -> Int {
  if @timing is :at_each_use { min(max(Int(reads) - 1, 0) * @cost, max_cost) } else { 0 }
}

fn total_waste(plans: [Plan], reads: [u32]) -> Int {
  proved require plans.size == reads.size <= u32.max_value()

  var total = 0
  for value, planned in plans { total += planned.waste(reads[value]) }

  total
}

fn plan_to_remake(step: Step, index: u32, plans: [Plan]) -> Plan fails TooLarge {
  proved require every operand in step.operands { operand < plans.size }
  claim if succeeds { result.step == index }

  var cost: Cost = 1, registers = u32(0)
  for i, input in step.inputs() {
    operand = plans[input]
    if operand.timing is :in_place or is_repeat(step, i) { continue }
    if operand.timing is :at_each_use { cost = min(cost + operand.cost, max_cost) }

    // One of two operands that take as many has to be held while the other is made.
    registers = if operand.registers == registers {
      table_number(Int(registers) + 1)
    } else {
      max(registers, operand.registers)
    }
  }

  Plan { timing: :at_each_use, step: index, cost, registers: max(registers, 1) }
}
