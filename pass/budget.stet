// Fits a shader into fewer shared registers than it would usually take.
//
// Several results are tried, and the one with the fewest private registers wins. Two of them are
// there to set its limits: the usual result with its extra registers renamed, and the original.

part of lower

// How many times as long a result may be as the usual one or the original.
const max_growth = 4

fn squeeze(analysis: Analysis, usual: Usual, budget: SharedBudget) -> Fitted
    fails PassBug | TooLarge {
  proved require usual.fits(analysis.flow)

  (original, flow) = (analysis.shader, analysis.flow)
  longest = max(original.instructions.size, usual.shader?.instructions.size else 0)
  var contest = Contest {
    budget,
    max_size: max_growth * longest,
    usual_private: usual.private_count,
  }

  // Some of the growth is kept for the votes and copies that displacing adds.
  for plans in take plans_to_try(usual.draft, flow, (max_growth - 2) * longest) {
    remade = remake(usual.draft, flow, plans, contest.max_size) else continue
    contest.enter(attempt(remade, analysis, budget))
    if contest.best is some(best) and best.displaced.is_empty() { return best }
  }

  // The original's own order never needs more private registers than the original had.
  first_order = Draft { ssa: simplify(analysis.ssa, flow), banks: banks_of(analysis) }
  contest.enter(attempt(first_order, analysis, budget))
  contest.enter(with_extras_renamed(usual, flow, budget))

  if contest.best is some(best)
      and best.shader.registers().private <= original.registers().private {
    return best
  }

  Fitted {
    shader: original,
    displaced: positions_of(analysis.ssa, flow, value => first_order.banks[value] is :shared),
  }
}

// Displaces what doesn't fit, and chooses all the registers afresh. Returns none if that keeps too
// much live, or takes more registers than bytecode can name.
fn attempt(draft: Draft, analysis: Analysis, budget: SharedBudget) -> Fitted?
    fails PassBug | TooLarge {
  proved require draft.fits(analysis.flow)

  flow = analysis.flow
  Draft { ssa, banks } = displace(draft, flow, budget)
  private = allocate_private(ssa, flow, banks, analysis.max_live) catch TooManyLiveValues(_) {
    return none
  }

  Fitted {
    shader: try write_shader(ssa, flow, private, allocate_shared(ssa, flow, banks)),
    displaced: positions_of(draft.ssa, flow, value => banks[value] != draft.banks[value]),
  }
}

type Contest { budget: SharedBudget, max_size: Size, usual_private: u32, best: Fitted? = none }

fn Contest.enter(edit self, take entry: Fitted?) {
  fitted = entry else return
  if @allows(fitted) and not (@best is some(best) and best.score() <= fitted.score()) {
    @best = fitted
  }
}

// A result that displaces nothing mustn't cost a private register.
fn Contest.allows(self, fitted: Fitted) -> Bool {
  registers = fitted.shader.registers()
  registers.shared <= @budget
    and fitted.shader.instructions.size <= @max_size
    and (registers.private <= @usual_private or not fitted.displaced.is_empty())
}

// Less is better.
fn Fitted.score(self) -> (Int, Int) { (@shader.registers().private, @displaced.count()) }

// Returns the positions in the original of some values.
fn positions_of(ssa: Ssa, flow: Flow, is_chosen: fn(Value) -> Bool) -> BitSet {
  proved require ssa.fits(flow)

  var positions = BitSet.new()
  for value, origin in ssa.origins {
    if origin is not :literal(_) and is_chosen(u32(value)) {
      positions.add(ssa.position_of(u32(value), flow))
    }
  }

  positions
}

// ## Renaming the extra registers

// Makes a new private register of each shared one that's past the budget. The shared unit can't
// read those, so the pixels do that work for it in one more register, and hand the result back in a
// vote. Returns none if bytecode can't name the registers.
fn with_extras_renamed(usual: Usual, flow: Flow, budget: SharedBudget) -> Fitted? fails PassBug {
  proved require usual.fits(flow)

  shader = try usual.shader
  registers = shader.registers()
  spare = Operand.private(try u16.of(registers.private + registers.shared - budget))
  var code = List<Instruction>()
  for instruction in shader.instructions {
    [a, b, c] = instruction.operands
    changed = Instruction {
      op: instruction.op,
      target: renamed(instruction.target, registers, budget),
      operands: [
        renamed(a, registers, budget),
        renamed(b, registers, budget),
        renamed(c, registers, budget),
      ],
    }

    if changed.flaw() == Flaw.private_on_shared_unit {
      code.push(Instruction { ..changed, target: spare })
      code.push(Instruction {
        op: :vote_first,
        target: changed.target,
        operands: [spare, unused, unused],
      })
    } else {
      code.push(changed)
    }
  }

  Fitted { shader: checked(code), displaced: displaced_by_renaming(usual, flow, budget) }
}

fn renamed(operand: Operand, registers: RegisterCounts, budget: SharedBudget) -> Operand {
  proved require registers.covers(operand)
  proved require registers.private + registers.shared - budget < max_registers

  :shared(number) = operand else return operand
  if number < budget { operand } else { :private(u16(registers.private + number - budget)) }
}

fn displaced_by_renaming(usual: Usual, flow: Flow, budget: SharedBudget) -> BitSet {
  proved require usual.fits(flow)

  is_extra = List.filled_by(
    usual.draft.ssa.origins.size,
    value => usual.shared.number_of(value) is some(number) and number >= budget,
  )
  var displaced = positions_of(usual.draft.ssa, flow, value => is_extra[value])
  for step in usual.draft.ssa.steps.items {
    if usual.shared.number_of(step.result) is none or step.op.kind is :vote { continue }
    if step.inputs().any(input => is_extra[input]) { displaced.add(step.at) }
  }

  displaced
}
