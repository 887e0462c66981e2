// Decides which values to make again.

part of remake

// When a value's step runs.
type Timing = in_place | at_each_use

// A value that reads its operands twice over can cost exponentially many steps, so costs stop at
// one that's too much for any shader.
const max_cost = 1 << 30

type Cost = u32 where it <= max_cost

// `step` is where the value's step is. `cost` is how many steps it takes to make the value, and
// `need` is about how many registers.
pub type Plan { timing: Timing = :in_place, step: u32 = 0, cost: Cost = 0, need: u32 = 0 }

// Returns the lists of plans that are worth trying, from the one that moves the least work.
pub fn plans_to_try(draft: Draft) -> List<List<Plan>> fails TooLarge {
  var choices: List<List<Plan>> = [plan(draft, :settings), plan(draft, :calculations)]
  choices.dedup()
  choices
}

// Which values to move. Moving just the settings never takes more shared registers anywhere, but a
// calculation can take more to make than to hold.
type Reach = settings | calculations

fn plan(draft: Draft, reach: Reach) -> List<Plan> fails TooLarge {
  var plans = List.filled(draft.banks.size, Plan {})
  for index, step in draft.ssa.steps.items {
    if step.op.kind is not :calculation { continue }
    is_setting = step.inputs().all(input => draft.banks[input] is :literal)
    is_from_settings = step.inputs()
      .all(input => draft.banks[input] is :literal or plans[input].timing is not :in_place)
    if is_setting or (is_from_settings and reach is :calculations) {
      plans[step.result] = plan_to_remake(step, table_number(index), plans)
    }
  }

  plans
}

fn plan_to_remake(step: Step, index: u32, plans: [Plan]) -> Plan fails TooLarge {
  var cost: Cost = 1, need = u32(0)
  for i, input in step.inputs() {
    operand = plans[input]
    if operand.timing is :in_place or is_repeat(step, i) { continue }
    cost = min(cost + operand.cost, max_cost)

    // One of two operands that need as much has to be held while the other is made.
    need = if operand.need == need { table_number(Int(need) + 1) } else { max(need, operand.need) }
  }

  Plan { timing: :at_each_use, step: index, cost, need: max(need, 1) }
}
