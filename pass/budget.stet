// Fits a shader into fewer shared registers than it would usually take.
//
// Several results are tried, and each is checked against the limits that a budget promises. Two are
// there so that one always passes. Renaming the extra registers keeps every limit, unless it takes
// more private registers than the original, and in that case the original does.

part of lower

// How many times as long a result may be as the usual one or the original.
const max_growth = 4

// What the budget promises of registers and length, for a shader whose usual result doesn't fit.
spec fn keeps_promises(fitted: Fitted, original: Shader, usual: Shader?, budget: Int) -> Bool {
  RegisterCounts { private, shared } = fitted.shader.registers()
  size = fitted.shader.instructions.size
  if shared > budget or private > original.registers().private { return false }
  unlimited = usual else return size <= 4 * original.instructions.size
  private <= unlimited.registers().private + (unlimited.registers().shared - budget) + 1
    and (private <= unlimited.registers().private or not fitted.displaced.is_empty())
    and (size <= 4 * original.instructions.size or size <= 4 * unlimited.instructions.size)
}

// Whether it takes no more private registers than another result, and is that one if it's enough.
spec fn is_no_worse(fitted: Fitted, other: Fitted) -> Bool {
  fitted.shader.registers().private <= other.shader.registers().private
    and if other.displaced.is_empty() { fitted.shader == other.shader }
}

fn squeeze(analysis: Analysis, usual: Usual, budget: SharedBudget) -> Fitted
    fails PassBug | TooLarge {
  proved require usual.fits(analysis.flow)
  claim if succeeds {
    keeps_promises(result, analysis.shader, usual.shader, budget)
  }

  // Look-ups are only read again if that does better than leaving them where they are.
  claim if succeeds {
    is_no_worse(result, squeeze_settings(analysis, usual, budget))
  }

  first = squeeze_settings(analysis, usual, budget)
  if first.displaced.is_empty() or not has_table(usual.draft, proof_only(analysis.flow)) {
    return first
  }

  limits = limits_for(analysis.shader, usual, budget)
  remade = with_look_ups_remade(usual.draft, analysis.flow, limits) else return first
  var contest = Contest { limits, best: first }
  contest.enter(attempt(remade, analysis, budget))
  contest.winner()
}

// Follows the first plan that fits the budget, or else the one that comes nearest. Counting shared
// registers is much quicker than making an attempt with each.
fn with_look_ups_remade(usual: Draft, flow: Flow, limits: Limits) -> Draft?
    fails PassBug | TooLarge {
  proved require usual.fits(flow)
  claim if succeeds and result is some(remade) { remade.fits(flow) }

  draft = without_carrying_merges(usual, flow, with_look_ups: true)
  roles = roles_for_look_ups(draft, flow)
  var nearest: Draft? = none, fewest = Int.max_value()
  for plans in take plans_to_try(draft, flow, roles, limits.for_repeats()) {
    remade = remake(draft, flow, plans, limits.size) else continue
    count = allocate_shared(remade, flow).count
    if count <= limits.shared { return remade }
    if count < fewest { (nearest, fewest) = (remade, count) }
  }

  nearest
}

// Whether there's a shared look-up other than a setting at a literal index.
fn has_table(draft: Draft, flow: ProofOnly<Flow>) -> Bool {
  proved require draft.fits(flow)

  draft.ssa.steps.items.any(step => {
    is_shared_look_up(step, draft.banks)
      and (step.op is :load or draft.banks[step.operands[0]] is not :literal)
  })
}

// Returns the best result that only makes settings again, and what's calculated from them.
fn squeeze_settings(analysis: Analysis, usual: Usual, budget: SharedBudget) -> Fitted
    fails PassBug | TooLarge {
  proved require usual.fits(analysis.flow)
  claim if succeeds { limits_for(analysis.shader, usual, budget).allow(result) }

  flow = analysis.flow
  draft = without_carrying_merges(usual.draft, flow)
  roles = roles_for_settings(draft, proof_only(flow))
  var contest = Contest { limits: limits_for(analysis.shader, usual, budget) }
  for plans in take plans_to_try(draft, flow, roles, contest.limits.for_repeats()) {
    remade = remake(draft, flow, plans, contest.limits.size) else continue
    contest.enter(attempt(remade, analysis, budget))
    if contest.best is some(best) and best.displaced.is_empty() { return best }
  }

  // Moving work can take more private registers than the original had, but its own order can't.
  if contest.best is none { contest.enter(attempt(Draft.of(analysis), analysis, budget)) }

  contest.enter(with_extras_renamed(usual, flow, budget))
  if contest.best is none { contest.enter(unchanged(analysis)) }
  contest.winner()
}

// Displaces what doesn't fit, and chooses all the registers afresh. Returns none if that keeps too
// much live, or takes more registers than bytecode can name.
fn attempt(draft: Draft, analysis: Analysis, budget: SharedBudget) -> Fitted?
    fails PassBug | TooLarge {
  proved require draft.fits(analysis.flow)

  flow = analysis.flow
  fitted = displace(draft, flow, budget)
  Draft { ssa, banks, .. } = fitted
  private = allocate_private(ssa, flow, banks, analysis.max_live) catch TooManyLiveValues(_) {
    return none
  }

  Fitted {
    shader: try write_shader(ssa, flow, private, allocate_shared(fitted, flow)),
    displaced: positions_of(draft.ssa, flow, value => banks[value] != draft.banks[value]),
  }
}

fn unchanged(analysis: Analysis) -> Fitted {
  banks = banks_of(analysis)
  Fitted {
    shader: analysis.shader,
    displaced: positions_of(analysis.ssa, analysis.flow, value => banks[value] is :shared),
  }
}

// Returns the positions in the original of some values.
fn positions_of(ssa: Ssa, flow: Flow, is_chosen: fn(Value) -> Bool) -> BitSet {
  proved require ssa.fits(flow)

  var positions = BitSet.new()
  for value, origin in ssa.origins {
    if origin is not :literal(_) and is_chosen(u32(value)) {
      positions.add(ssa.position_of(u32(value), flow))
    }
  }

  positions
}

// ## Choosing a result

// The most registers and instructions that a result may have. If it displaces nothing, it also has
// to keep to `usual_private`.
type Limits { shared: SharedBudget, private: Int, usual_private: Int, size: Size }

fn limits_for(original: Shader, usual: Usual, budget: SharedBudget) -> Limits {
  var private = Int(original.registers().private), longest = original.instructions.size
  var usual_private = Int(usual.private_count)
  if usual.shader is some(shader) {
    registers = shader.registers()
    usual_private = registers.private
    private = min(private, registers.private + registers.shared - budget + 1)
    longest = max(longest, shader.instructions.size)
  }

  Limits { shared: budget, private, usual_private, size: max_growth * longest }
}

// Repeats get half of the length. The rest is for the shader's own steps, and for the votes and
// copies that displacing adds.
fn Limits.for_repeats(self) -> Size { @size / 2 }

fn Limits.allow(self, fitted: Fitted) -> Bool {
  registers = fitted.shader.registers()
  registers.shared <= @shared
    and registers.private <= @private
    and (registers.private <= @usual_private or not fitted.displaced.is_empty())
    and fitted.shader.instructions.size <= @size
}

type Contest { limits: Limits, best: Fitted? = none }
  claim if @best is some(best) { @limits.allow(best) }

// Of two that score the same, the earlier is kept.
fn Contest.enter(edit self, take entry: Fitted?) {
  claim @limits == old @limits
  claim if old @best is some(earlier) {
    @best is some(best) and best.shader.registers().private <= earlier.shader.registers().private
  }

  fitted = entry else return
  if @best is some(best) and best.score() <= fitted.score() { return }
  if @limits.allow(fitted) { @best = fitted }
}

fn Contest.winner(take self) -> Fitted fails PassBug {
  @best else fail PassBug { what: "no result keeps within the budget's limits" }
}

// Less is better.
fn Fitted.score(self) -> (Int, Int) { (@shader.registers().private, @displaced.count()) }

// ## Renaming the extra registers

// Makes a new private register of each shared one that's past the budget. The shared unit can't
// read those, so the pixels do that work for it in one more register, and hand the result back in a
// vote. Returns none if bytecode can't name the registers.
fn with_extras_renamed(usual: Usual, flow: Flow, budget: SharedBudget) -> Fitted? fails PassBug {
  proved require usual.fits(flow)

  shader = try usual.shader
  registers = shader.registers()
  spare = Operand.private(try u16.of(registers.private + registers.shared - budget))
  var code = List<Instruction>()
  for instruction in shader.instructions {
    [a, b, c] = instruction.operands
    changed = Instruction {
      op: instruction.op,
      target: renamed(instruction.target, registers, budget),
      operands: [
        renamed(a, registers, budget),
        renamed(b, registers, budget),
        renamed(c, registers, budget),
      ],
    }

    if changed.flaw() == Flaw.private_on_shared_unit {
      code.push(Instruction { ..changed, target: spare })
      code.push(Instruction {
        op: :vote_first,
        target: changed.target,
        operands: [spare, unused, unused],
      })
    } else {
      code.push(changed)
    }
  }

  Fitted { shader: checked(code), displaced: displaced_by_renaming(usual, flow, budget) }
}

fn renamed(operand: Operand, registers: RegisterCounts, budget: SharedBudget) -> Operand {
  proved require registers.covers(operand)
  proved require registers.private + registers.shared - budget < max_registers

  :shared(number) = operand else return operand
  if number < budget { operand } else { :private(u16(registers.private + number - budget)) }
}

fn displaced_by_renaming(usual: Usual, flow: Flow, budget: SharedBudget) -> BitSet {
  proved require usual.fits(flow)

  is_extra = List.filled_by(
    usual.draft.ssa.origins.size,
    value => usual.shared.number_of(value) is some(number) and number >= budget,
  )
  var displaced = positions_of(usual.draft.ssa, flow, value => is_extra[value])
  for step in usual.draft.ssa.steps.items {
    if usual.shared.number_of(step.result) is none or step.op.kind is :vote { continue }
    if step.inputs().any(input => is_extra[input]) { displaced.add(step.at) }
  }

  displaced
}
