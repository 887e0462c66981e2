// The processor's instruction set, and the rules that make a list of instructions a shader.

must not panic

// What an operation's result depends on, or what it does if it has none.
pub type Kind =
  | calculation  // The result depends on the operands alone.
  | per_pixel    // The result also depends on which pixel asks.
  | vote         // One result for the group, from the operands of all its active pixels.
  | memory_read  // The result depends on the operand and on the group's memory.
  | atomic_edit  // The pixels take turns at editing memory, and each gets its own result.
  | effect
  | control

pub type OperandCount = Int where 0 <= it <= 3

// An operation's position in this table is its opcode, so add new ones at the end.
pub table Op | mnemonic: Str | operand_count: OperandCount | kind: Kind {
  begin_if   | "if"          | 1                           | :control
  begin_else | "else"        | 0                           | :control
  begin_loop | "loop"        | 0                           | :control
  begin_next | "next"        | 0                           | :control
  end        | "end"         | 0                           | :control
  leave_loop | "break"       | 0                           | :control
  skip_round | "continue"    | 0                           | :control
  stop       | "stop"        | 0                           | :control
  wait       | "wait"        | 0                           | :effect
  output     | "output"      | 1                           | :effect
  store      | "store"       | 2                           | :effect
  load       | "load"        | 1                           | :memory_read
  atomic_add | "atomic_add"  | 2                           | :atomic_edit
  pixel      | "pixel"       | 0                           | :per_pixel
  input      | "input"       | 1                           | :per_pixel
  vote_first | "first"       | 1                           | :vote
  vote_any   | "any"         | 1                           | :vote
  vote_all   | "all"         | 1                           | :vote
  uniform    | "uniform"     | 1                           | :calculation
  move       | "move"        | 1                           | :calculation
  select     | "select"      | 3                           | :calculation
  add        | "add"         | 2                           | :calculation
  sub        | "sub"         | 2                           | :calculation
  mul        | "mul"         | 2                           | :calculation
  div        | "div"         | 2                           | :calculation
  rem        | "rem"         | 2                           | :calculation
  bit_and    | "and"         | 2                           | :calculation
  bit_or     | "or"          | 2                           | :calculation
  bit_xor    | "xor"         | 2                           | :calculation
  shl        | "shl"         | 2                           | :calculation
  shr        | "shr"         | 2                           | :calculation
  eq         | "eq"          | 2                           | :calculation
  lt         | "lt"          | 2                           | :calculation
  fadd       | "fadd"        | 2                           | :calculation
  fsub       | "fsub"        | 2                           | :calculation
  fmul       | "fmul"        | 2                           | :calculation
  fdiv       | "fdiv"        | 2                           | :calculation
  fsqrt      | "fsqrt"       | 1                           | :calculation
  flt        | "flt"         | 2                           | :calculation
  to_float   | "to_float"    | 1                           | :calculation
  to_int     | "to_int"      | 1                           | :calculation
}

pub fn Op.has_result(self) -> Bool { @kind is not :effect | :control }

// Each pixel has its own copy of a private register. The group has one copy of a shared register.
pub type Operand = private(u16) | shared(u16) | literal(u32)

// What an instruction holds in the places that its operation doesn't use.
pub const unused = Operand.literal(0)

// An instruction runs on the shared unit if its target is a shared register.
pub data Instruction { op: Op, target: Operand = unused, operands: [Operand; 3] = [unused; 3] }

pub table Flaw           | description: Str {
  bad_target             | "the result has to go to a register"
  extra_operand          | "the operation has no use for one of these operands"
  private_on_shared_unit | "the shared unit can't read anything that's one pixel's own"
  stray_else             | "this `else` has no `if`"
  stray_next             | "this `next` has no `loop`"
  stray_end              | "this `end` has nothing to close"
  stray_break            | "this `break` isn't in a loop"
  stray_continue         | "this `continue` isn't in a loop, before its `next`"
  unclosed               | "this has no `end`"
  too_long               | "bytecode can't count this many instructions"
}

// `at` is the instruction's position, counted from 0.
pub data Invalid { at: Size, flaw: Flaw }

Invalid is Shown {
  fn text(self) -> Text { "instruction {@at}: {@flaw.description}" }
}

const max_size = 0xffff_ffff

// Instructions that the processor can run: each is sound by itself, and they nest properly.
pub type Shader { pub readonly instructions: List<Instruction> } where instructions.size <= max_size
  claim every instruction in @instructions { instruction.flaw() is none }
  claim nests_properly(@instructions)

// The `if`, `else`, `loop` or `next` that begins each part that's still open, from the outermost.
pub spec fn open_after(instructions: [Instruction]) -> [Op] {
  last = instructions.last() else return []
  open_past(open_after(instructions[..instructions.size - 1]), last.op)
}

pub spec fn open_past(open: [Op], op: Op) -> [Op] {
  outer = open[..max(open.size - 1, 0)]
  match op {
    :begin_if | :begin_loop => open + [op]
    :begin_else | :begin_next => outer + [op]
    :end => outer
    else => open
  }
}

// The `loop` or `next` that a jump from inside these parts would be in.
pub spec fn loop_part_of(open: [Op]) -> Op? {
  last = open.last() else return none
  if last is :begin_loop | :begin_next { last } else { loop_part_of(open[..open.size - 1]) }
}

pub spec fn can_follow(open: [Op], op: Op) -> Bool {
  match op {
    :begin_else => open.last() == Op.begin_if
    :begin_next => open.last() == Op.begin_loop
    :end => open.size > 0
    :leave_loop => loop_part_of(open) is not none
    :skip_round => loop_part_of(open) == Op.begin_loop
    else => true
  }
}

pub spec fn nests_properly(instructions: [Instruction]) -> Bool {
  open_after(instructions).size == 0 and every at in 0..instructions.size {
    can_follow(open_after(instructions[..at]), instructions[at].op)
  }
}

Shader is Equal

pub fn Shader.of(take instructions: List<Instruction>) -> Shader fails Invalid {
  claim if succeeds { result.instructions == old instructions }
  claim if fails Invalid(invalid) { invalid.at < (old instructions).size }
  claim succeeds
    == ((old instructions).size <= max_size
      and nests_properly(old instructions)
      and every instruction in old instructions { instruction.flaw() is none })

  if instructions.size > max_size { fail Invalid { at: max_size, flaw: :too_long } }

  var open = List<OpenPart>()
  for at, instruction in instructions {
    invariant describes(open, open_after(instructions[..at]))
    invariant every part in open { part.at < at }
    invariant every earlier in 0..at {
      instructions[earlier].flaw() is none
        and can_follow(open_after(instructions[..earlier]), instructions[earlier].op)
    }

    if instruction.flaw() is some(flaw) { fail Invalid { at, flaw } }
    if instruction.op.kind is :control { nest(edit open, instruction.op, at) }
  }

  if open.last() is some(part) { fail Invalid { at: part.at, flaw: :unclosed } }
  Shader { instructions }
}

// How many registers of each kind the processor has to set aside.
pub data RegisterCounts { private: Size = 0, shared: Size = 0 }

pub fn Shader.registers(self) -> RegisterCounts {
  claim result.private <= 1 << 16
  claim every instruction in @instructions { result.covers_all(instruction) }

  var counts = RegisterCounts {}
  for instruction in @instructions {
    counts.cover(instruction.target)
    for operand in instruction.operands { counts.cover(operand) }
  }

  counts
}

pub spec fn RegisterCounts.covers_all(self, instruction: Instruction) -> Bool {
  @covers(instruction.target) and every operand in instruction.operands { @covers(operand) }
}

pub spec fn RegisterCounts.covers(self, operand: Operand) -> Bool {
  match operand {
    :private(number) => number < @private
    :shared(number) => number < @shared
    :literal(_) => true
  }
}

fn RegisterCounts.cover(edit self, operand: Operand) {
  match operand {
    :private(number) => @private = max(@private, Int(number) + 1)
    :shared(number) => @shared = max(@shared, Int(number) + 1)
    :literal(_) => {}
  }
}

pub fn Instruction.flaw(self) -> Flaw? {
  if @op.has_result() and @target is :literal(_) { return :bad_target }
  if not @op.has_result() and @target != unused { return :extra_operand }
  if @operands[@op.operand_count..].any(operand => operand != unused) { return :extra_operand }
  if @target is :shared(_) and not @suits_shared_unit() { return :private_on_shared_unit }
  none
}

fn Instruction.suits_shared_unit(self) -> Bool {
  match @op.kind {
    :vote => true
    :calculation | :memory_read => not @operands.any(operand => operand is :private(_))
    :per_pixel | :atomic_edit | :effect | :control => false
  }
}

// A part of an `if` or a `loop` whose `end` hasn't come yet. `at` is where that `if` or `loop` is,
// and `loop_part` is the `loop` or `next` that a jump from here would be in.
type OpenPart { op: Op, at: Size, loop_part: Op? }

spec fn describes(open: [OpenPart], ops: [Op]) -> Bool {
  open.size == ops.size and every i in 0..ops.size {
    open[i].op == ops[i] and open[i].loop_part == loop_part_of(ops[..i + 1])
  }
}

fn nest(edit open: List<OpenPart>, op: Op, at: Size) fails Invalid {
  loop_part = open.last().map(part => part.loop_part) else none
  match op {
    :begin_if => open.push(OpenPart { op, at, loop_part })
    :begin_loop => open.push(OpenPart { op, at, loop_part: op })
    :begin_else => match open.pop() {
      some(part) if part.op is :begin_if => open.push(OpenPart { ..part, op })
      else => fail Invalid { at, flaw: :stray_else }
    }
    :begin_next => match open.pop() {
      some(part) if part.op is :begin_loop => open.push(OpenPart { ..part, op, loop_part: op })
      else => fail Invalid { at, flaw: :stray_next }
    }
    :end => if open.pop() is none { fail Invalid { at, flaw: :stray_end } }
    :leave_loop => if loop_part is none { fail Invalid { at, flaw: :stray_break } }
    :skip_round => if loop_part != Op.begin_loop { fail Invalid { at, flaw: :stray_continue } }
    else => {}
  }
}
