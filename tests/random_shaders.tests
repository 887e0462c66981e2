// Random shaders that always end. Most reuse a few registers and compute with small numbers, so
// that values often meet and pixels often disagree. The rest have many values live at once, or
// numbers from the whole range, and a group can have any size.

import random
import ../processor/assembly { assemble }
import ../processor/machine { max_group_size }
import ../processor/shader { Op, Shader }

pub data Trial { shader: Shader, pixels: List<List<u32>>, uniforms: List<u32> }

// Only odd seeds have waits, since a split one ends a run early. A shader that has tables is full
// of look-ups, and of changes to the few words that they read.
pub fn random_trial(seed: Int, has_tables: Bool = false) -> Trial {
  var writer = Writer { rng: random.new(seed), has_waits: seed % 2 != 0, has_tables }
  writer.register_count = if writer.rng.chance(0.06) {
    writer.rng.between(9, 240)
  } else {
    writer.rng.between(2, 8)
  }

  writer.has_any_numbers = writer.rng.chance(0.2)
  for index in 0..writer.register_count { writer.first_write(index) }
  for _ in 0..3 { writer.statements(Place {}) }
  for index in 0..writer.register_count {
    if writer.rng.chance(0.7) { writer.line("output {working_register(index)}") }
  }

  Trial {
    shader: assemble(writer.text),
    pixels: List.filled_by(writer.group_size(), _ => writer.numbers()),
    uniforms: writer.numbers(),
  }
}

type Writer {
  rng: random.Rng,
  has_waits: Bool,
  has_tables: Bool,
  has_any_numbers: Bool = false,
  register_count: Int = 0,
  text: Text = "",
}

type Place { depth: Int = 0, can_break: Bool = false, can_continue: Bool = false }

const scratch = "r9"

const common_ops: List<Op> = [:add, :sub, :mul, :bit_xor, :lt, :select, :move, :move, :uniform]
const any_ops = Op.all.filter(op => op.kind is not :control and op is not :wait)

fn Writer.line(edit self, line: Str) { @text.add("{line}\n") }

fn Writer.group_size(edit self) -> Size {
  match @rng.below(20) {
    0 => 1
    1 => max_group_size
    2 => @rng.between(0, max_group_size)
    else => 6
  }
}

// The ends of the integers' ranges, the shift counts that wrap, and floats that are special.
const odd_numbers: List<u32> = [
  0x7fff_ffff,
  0x8000_0000,
  0xffff_ffff,
  31,
  32,
  F32(0.5).bits(),
  F32(-1).bits(),
  F32.infinity().bits(),
  0x7fc0_0001,
]

fn Writer.number(edit self, small_limit: Int) -> u32 {
  match if @has_any_numbers { @rng.below(3) } else { 0 } {
    0 => u32(@rng.below(small_limit))
    1 => odd_numbers[@rng.below(odd_numbers.size)]
    else => u32.wrap(@rng.next())
  }
}

fn Writer.numbers(edit self) -> List<u32> { List.filled_by(8, _ => @number(6)) }

// r8 is never written, r9 is `scratch`, and r10 to r12 count the rounds of loops.
const reserved_count = 5

fn working_register(index: Int) -> Text {
  "r{if index < 8 { index } else { index + reserved_count }}"
}

fn Writer.register(edit self) -> Text { working_register(@rng.below(@register_count)) }

// An atomic's result can't be read again or put off, so it keeps its register until its last use.
fn Writer.first_write(edit self, index: Int) {
  source = if index >= 8 and @rng.chance(0.5) {
    "atomic_add {index % 8}, {@operand()}"
  } else if @rng.chance(0.3) {
    "input {index % 8}"
  } else {
    "uniform {index % 8}"
  }

  @line("{working_register(index)} = {source}")
}

fn Writer.operand(edit self) -> Text {
  match @rng.below(12) {
    0 | 1 => "{@number(4)}"
    2 | 3 => "r{@rng.between(8, 12)}"
    else => @register()
  }
}

fn Writer.statements(edit self, place: Place) {
  for _ in 0..@rng.below(6) {
    if @has_tables { @table_work() }
    match @rng.below(26) {
      0..=3 if place.depth < 4 => @branch(place)
      4 | 5 if place.depth < 3 => @repetition(place)
      6 if @has_waits => @line("wait")
      7 | 8 => @instruction([:output])
      9..=11 => @instruction(any_ops)
      12..=14 => @instruction([:load, :store])
      15 if place.can_break => @line("if {@operand()}\nbreak\nend")
      16 | 17 if place.can_continue => @line("if {@operand()}\ncontinue\nend")
      else => @instruction(common_ops)
    }
  }

  if place.depth == 0 { return }
  match @rng.below(24) {
    0..=3 if place.can_break => @line("break")
    4..=7 if place.can_continue => @line("continue")
    8 => @line("stop")
    else => {}
  }
}

const table_size = 4

fn Writer.table_work(edit self) {
  match @rng.below(12) {
    0 => @line("store {@rng.below(table_size)}, {@operand()}")
    1 => @line("{@register()} = atomic_add {@rng.below(table_size)}, 1")
    2..=6 => @look_ups()
    7..=9 => for _ in 0..3 { @instruction([:output]) }
    else => {}
  }
}

// Reads a few entries, at offsets from one base.
fn Writer.look_ups(edit self) {
  base = @register()
  source = match @rng.below(5) {
    0 => "move {@rng.below(table_size)}"
    1 => "first {@operand()}"
    2 => "load {@rng.below(table_size)}"
    3 => "mul r{@rng.between(10, 12)}, 3"
    else => "add {@operand()}, {@operand()}"
  }

  @line("{base} = {source}")
  for offset in 0..=@rng.below(4) {
    @line("{scratch} = add {base}, {offset}\n{scratch} = and {scratch}, {table_size - 1}")
    @line("{@register()} = {if @rng.chance(0.6) { "load" } else { "uniform" }} {scratch}")
  }
}

fn Writer.instruction(edit self, choices: [Op]) {
  op = choices[@rng.below(choices.size)]
  target = if op.has_result() { "{@register()} = " } else { "" }
  operands = List.filled_by(op.operand_count, _ => @operand()).join(", ")
  @line("{target}{op.mnemonic} {operands}")
}

fn Writer.branch(edit self, place: Place) {
  inside = Place { ..place, depth: place.depth + 1 }
  condition = @operand()
  @line(
    if @rng.chance(0.7) { "{scratch} = and {condition}, 1\nif {scratch}" } else { "if {condition}" }
  )
  @statements(inside)
  if @rng.chance(0.5) {
    @line("else")
    @statements(inside)
  }

  @line("end")
}

fn Writer.repetition(edit self, place: Place) {
  inside = Place { depth: place.depth + 1, can_break: true, can_continue: true }
  counter = "r{10 + place.depth}"
  limit = @operand()
  count_round = """
    {counter} = add {counter}, 1
    {scratch} = and {limit}, 3
    {scratch} = lt {scratch}, {counter}
    if {scratch}
    break
    end
    """

  counts_first = @rng.chance(0.5)
  @line("{counter} = move -1\nloop")
  if counts_first { @line(count_round) }
  @statements(inside)
  if not counts_first or @rng.chance(0.3) {
    @line("next")
    if not counts_first { @line(count_round) }
    @statements(Place { ..inside, can_continue: false })
  }

  @line("end")
}

test "the trials have groups of every extreme, many registers and large numbers" {
  trials = List.filled_by(500, seed => random_trial(seed))
  for size in [1, 6, 64] {
    expect trials.count(trial => trial.pixels.size == size) >= 10
  }

  expect trials.count(trial => trial.shader.registers().private > 64) >= 10
  expect trials.count(trial => trial.uniforms.any(number => number >= 1 << 31)) >= 10
  expect trials.count(trial => trial.pixels.size == 6 and trial.shader.registers().private <= 13)
    >= 300
}
