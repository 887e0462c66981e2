// Fits a shader into fewer shared registers than it would usually take.
//
// Several results are tried, and each is checked against the limits that a budget promises. Two are
// there so that one always passes. Renaming the extra registers keeps every limit, unless it takes
// more private registers than the original, and in that case the original does.

part of lower

// How many times as long a result may be as the usual one or the original.
const max_growth = 4

// What the budget promises of registers and length, for a shader whose usual result doesn't fit.
spec fn keeps_promises(fitted: Fitted, original: Shader, usual: Usual, budget: Int) -> Bool {
  RegisterCounts { private, shared } = fitted.shader.registers()
  size = fitted.shader.instructions.size
  if shared > budget or private > original.registers().private { return false }
  unlimited = usual.shader else return size <= 4 * original.instructions.size
  private <= unlimited.registers().private + (unlimited.registers().shared - budget) + 1
    and (private <= unlimited.registers().private
      or not fitted.displaced.is_empty()
      or (usual.is_delayed() and private <= usual.count_as_written))
    and (size <= 4 * original.instructions.size or size <= 4 * unlimited.instructions.size)
}

// Whether it takes no more private registers than another result, if there is one.
spec fn takes_no_more(fitted: Fitted, rival: Fitted?) -> Bool {
  other = rival else return true
  fitted.shader.registers().private <= other.shader.registers().private
}

// The same, and it's that result if that displaces nothing.
spec fn is_no_worse(fitted: Fitted, rival: Fitted?) -> Bool {
  takes_no_more(fitted, rival)
    and if rival is some(other) and other.displaced.is_empty() {
      fitted.shader == other.shader and fitted.displaced.is_empty()
    }
}

// Putting a calculation off keeps its shared operands for longer, which a budget may not have room
// for. So the order as written gets a turn too, unless it couldn't win with no budget at all.
fn squeeze_either_order(analysis: Analysis, take usual: Usual, limits: Limits) -> Fitted
    fails PassBug | TooLarge | TooManyLiveValues {
  proved require usual.fits(analysis.flow)
  claim if succeeds { limits.allow(result) }
  claim if succeeds {
    is_no_worse(result, squeeze_settings(analysis, old usual, limits))
      and takes_no_more(result, squeeze(analysis, old usual, limits))
      and if (old usual).is_delayed() and result.shader.registers().private > limits.varying {
        takes_no_more(result, squeeze_as_written(analysis, limits))
      }
  }

  is_delayed = usual.is_delayed()
  var contest = Contest { limits, best: squeeze(analysis, usual, limits) }
  is_unbeatable = contest.is_settled()
    or (contest.best is some(best) and best.shader.registers().private < limits.varying)
  if is_delayed and not is_unbeatable { contest.enter(squeeze_as_written(analysis, limits)) }
  contest.winner()
}

// Returns what the pass would make of a shader if it never put anything off, within these limits.
fn squeeze_as_written(analysis: Analysis, limits: Limits) -> Fitted?
    fails PassBug | TooLarge | TooManyLiveValues {
  claim if succeeds and result is some(fitted) { limits.allow(fitted) }

  written = lower_as_usual(analysis, may_delay: false)
  if written.shader is some(shader) and shader.registers().shared <= limits.shared {
    fitted = Fitted { shader }
    return if limits.allow(fitted) { fitted } else { none }
  }

  own = limits_for(analysis, written, limits.shared)
  squeeze(analysis, written, Limits { ..limits, size: min(limits.size, own.size), room: own.room })
}

// Returns the best result for one order of the pixels' steps. It takes `usual` so that its memory
// is free for the other order.
fn squeeze(analysis: Analysis, take usual: Usual, limits: Limits) -> Fitted?
    fails PassBug | TooLarge {
  proved require usual.fits(analysis.flow)
  claim if succeeds and result is some(fitted) { limits.allow(fitted) }

  // Look-ups are only read again if that does better than leaving them where they are.
  claim if succeeds and squeeze_settings(analysis, old usual, limits) is some(first) {
    result is some(fitted) and is_no_worse(fitted, first)
  }

  var contest = Contest { limits, best: squeeze_settings(analysis, usual, limits) }
  if not contest.is_settled()
      and limits.have_room_for(usual)
      and has_table(usual.draft, proof_only(analysis.flow)) {
    contest.try_look_ups(usual.draft, analysis)
  }

  contest.best
}

// Counting shared registers is much quicker than an attempt. So a plan is passed over if an earlier
// one took no more of them, and wasn't too long.
fn Contest.try_look_ups(edit self, usual: Draft, analysis: Analysis) fails PassBug | TooLarge {
  proved require usual.fits(analysis.flow)
  claim @limits == old @limits
  claim if old @best is some(earlier) { @best is some(best) and takes_no_more(best, earlier) }

  flow = analysis.flow
  draft = without_carrying_merges(usual, flow, with_look_ups: true)
  roles = roles_for_look_ups(draft, flow)
  var fewest = Int.max_value()
  for reach in reaches_to_try(draft, flow, roles, @limits.for_repeats()) {
    remade = remake(draft, flow, roles, reach, @limits.size, @limits.room) else continue
    count = allocate_shared(remade, flow).count
    if count >= fewest { continue }
    fitted = attempt(remade, analysis, @limits.shared) else continue
    if fitted.shader.instructions.size <= @limits.size { fewest = count }
    @enter(fitted)
    if fewest <= @limits.shared { return }
  }
}

// Whether there's a shared look-up other than a setting at a literal index.
fn has_table(draft: Draft, flow: ProofOnly<Flow>) -> Bool {
  proved require draft.fits(flow)

  draft.ssa.steps.items.any(step => {
    is_shared_look_up(step, draft.banks)
      and (step.op is :load or draft.banks[step.operands[0]] is not :literal)
  })
}

// Returns the best result that only makes settings again, and what's calculated from them.
fn squeeze_settings(analysis: Analysis, usual: Usual, limits: Limits) -> Fitted?
    fails PassBug | TooLarge {
  proved require usual.fits(analysis.flow)
  claim if succeeds and result is some(fitted) { limits.allow(fitted) }

  var contest = Contest { limits }
  if limits.have_room_for(usual) {
    contest.try_settings(usual.draft, analysis)
    if contest.is_settled() { return contest.best }

    // Moving work can take more private registers than the original had, but its own order can't.
    if contest.best is none {
      contest.enter(attempt(Draft.of(analysis), analysis, limits.shared))
    }
  }

  contest.enter(with_extras_renamed(usual, analysis.flow, limits.shared))
  if contest.best is none { contest.enter(unchanged(analysis)) }
  contest.best
}

fn Contest.try_settings(edit self, usual: Draft, analysis: Analysis) fails PassBug | TooLarge {
  proved require usual.fits(analysis.flow)
  claim @limits == old @limits

  flow = analysis.flow
  draft = without_carrying_merges(usual, flow)
  roles = roles_for_settings(draft, proof_only(flow))
  for reach in reaches_to_try(draft, flow, roles, @limits.for_repeats()) {
    remade = remake(draft, flow, roles, reach, @limits.size, @limits.room) else continue
    @enter(attempt(remade, analysis, @limits.shared))
    if @is_settled() { return }
  }
}

// Displaces what doesn't fit, and chooses all the registers afresh. Returns none if that keeps too
// much live, or takes more registers than bytecode can name.
fn attempt(take draft: Draft, analysis: Analysis, budget: SharedBudget) -> Fitted?
    fails PassBug | TooLarge {
  proved require draft.fits(analysis.flow)

  flow = analysis.flow
  fitted = displace(draft, flow, budget)
  Draft { banks: old_banks, .. } = take draft  // The rest of it is freed.
  Draft { ssa, banks, .. } = fitted
  private = allocate_private(ssa, flow, banks, analysis.max_live) catch TooManyLiveValues(_) {
    return none
  }

  Fitted {
    shader: try write_shader(ssa, flow, private, allocate_shared(fitted, flow)),
    displaced: positions_of(
      ssa,
      flow,
      value => value < old_banks.size and banks[value] != old_banks[value],
    ),
  }
}

fn unchanged(analysis: Analysis) -> Fitted {
  banks = banks_of(analysis)
  Fitted {
    shader: analysis.shader,
    displaced: positions_of(analysis.ssa, analysis.flow, value => banks[value] is :shared),
  }
}

// Returns the positions in the original of some values.
fn positions_of(ssa: Ssa, flow: Flow, is_chosen: fn(Value) -> Bool) -> BitSet {
  proved require ssa.fits(flow)

  var positions = BitSet.new()
  for value, origin in ssa.origins {
    if origin is not :literal(_) and is_chosen(u32(value)) {
      positions.add(ssa.position_of(u32(value), flow))
    }
  }

  positions
}

// ## Choosing a result

// The most registers and instructions that a result may have. If it displaces nothing, it also has
// to keep to `varying`, which is what the order as written takes with no budget. `room` is the
// most steps that there's memory for in a draft.
type Limits { shared: SharedBudget, private: Int, varying: Int, size: Size, room: Int }

fn limits_for(analysis: Analysis, usual: Usual, budget: SharedBudget) -> Limits {
  original = analysis.shader
  var private = Int(original.registers().private), longest = original.instructions.size
  var varying = Int(usual.count_as_written)
  if usual.shader is some(shader) {
    registers = shader.registers()
    if not usual.is_delayed() { varying = registers.private }
    private = min(private, registers.private + registers.shared - budget + 1)
    longest = max(longest, shader.instructions.size)
  }

  Limits {
    shared: budget,
    private,
    varying,
    size: max_growth * longest,
    room: room_for_steps(analysis, usual.draft.ssa, longest),
  }
}

// Repeats get half of the length. The rest is for the shader's own steps, and for the votes and
// copies that displacing adds.
fn Limits.for_repeats(self) -> Size { @size / 2 }

fn Limits.have_room_for(self, usual: Usual) -> Bool { usual.draft.ssa.steps.items.size <= @room }

fn Limits.allow(self, fitted: Fitted) -> Bool {
  registers = fitted.shader.registers()
  registers.shared <= @shared
    and registers.private <= @private
    and (registers.private <= @varying or not fitted.displaced.is_empty())
    and fitted.shader.instructions.size <= @size
}

type Contest { limits: Limits, best: Fitted? = none }
  claim if @best is some(best) { @limits.allow(best) }

// Of two that score the same, the earlier is kept.
fn Contest.enter(edit self, take entry: Fitted?) {
  claim @limits == old @limits
  claim if old @best is some(earlier) { @best is some(best) and takes_no_more(best, earlier) }
  claim if old entry is some(fitted) and @limits.allow(fitted) {
    @best is some(best) and takes_no_more(best, fitted)
  }

  fitted = entry else return
  if @best is some(best) and best.score() <= fitted.score() { return }
  if @limits.allow(fitted) { @best = fitted }
}

// No other result for the same order can beat one that displaces nothing.
fn Contest.is_settled(self) -> Bool { @best is some(best) and best.displaced.is_empty() }

fn Contest.winner(take self) -> Fitted fails PassBug {
  @best else fail PassBug { what: "no result keeps within the budget's limits" }
}

// Less is better.
fn Fitted.score(self) -> (Int, Int) { (@shader.registers().private, @displaced.count()) }

// ## Renaming the extra registers

// Makes a new private register of each shared one that's past the budget. The shared unit can't
// read those, so the pixels do that work for it in one more register, and hand the result back in a
// vote. Returns none if bytecode can't name the registers.
fn with_extras_renamed(usual: Usual, flow: Flow, budget: SharedBudget) -> Fitted? fails PassBug {
  proved require usual.fits(flow)

  shader = try usual.shader
  registers = shader.registers()
  spare = Operand.private(try u16.of(registers.private + registers.shared - budget))
  var code = List<Instruction>()
  for instruction in shader.instructions {
    [a, b, c] = instruction.operands
    changed = Instruction {
      op: instruction.op,
      target: renamed(instruction.target, registers, budget),
      operands: [
        renamed(a, registers, budget),
        renamed(b, registers, budget),
        renamed(c, registers, budget),
      ],
    }

    if changed.flaw() == Flaw.private_on_shared_unit {
      code.push(Instruction { ..changed, target: spare })
      code.push(Instruction {
        op: :vote_first,
        target: changed.target,
        operands: [spare, unused, unused],
      })
    } else {
      code.push(changed)
    }
  }

  Fitted { shader: checked(code), displaced: displaced_by_renaming(usual, flow, budget) }
}

fn renamed(operand: Operand, registers: RegisterCounts, budget: SharedBudget) -> Operand {
  proved require registers.covers(operand)
  proved require registers.private + registers.shared - budget < max_registers

  :shared(number) = operand else return operand
  if number < budget { operand } else { :private(u16(registers.private + number - budget)) }
}

fn displaced_by_renaming(usual: Usual, flow: Flow, budget: SharedBudget) -> BitSet {
  proved require usual.fits(flow)

  is_extra = List.filled_by(
    usual.draft.ssa.origins.size,
    value => usual.shared.number_of(value) is some(number) and number >= budget,
  )
  var displaced = positions_of(usual.draft.ssa, flow, value => is_extra[value])
  for step in usual.draft.ssa.steps.items {
    if usual.shared.number_of(step.result) is none or step.op.kind is :vote { continue }
    if step.inputs().any(input => is_extra[input]) { displaced.add(step.at) }
  }

  displaced
}
