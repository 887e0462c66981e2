// Random shaders that always end. They reuse a few registers and compute with small numbers, so
// that values often meet and pixels often disagree.

import random
import ../processor/assembly { assemble }
import ../processor/shader { Op, Shader }

pub data Trial { shader: Shader, pixels: List<List<u32>>, uniforms: List<u32> }

// Only odd seeds have waits, since a split one ends a run early.
pub fn random_trial(seed: Int) -> Trial {
  var writer = Writer { rng: random.new(seed), has_waits: seed % 2 != 0 }
  writer.register_count = writer.rng.between(2, 8)
  for register in 0..writer.register_count {
    writer.line(
      "r{register} = {if writer.rng.chance(0.3) { "input" } else { "uniform" }} {register}"
    )
  }

  for _ in 0..3 { writer.statements(Place {}) }
  for register in 0..writer.register_count {
    if writer.rng.chance(0.7) { writer.line("output r{register}") }
  }

  Trial {
    shader: assemble(writer.text),
    pixels: List.filled_by(6, _ => small_numbers(edit writer.rng)),
    uniforms: small_numbers(edit writer.rng),
  }
}

fn small_numbers(edit rng: random.Rng) -> List<u32> { List.filled_by(8, _ => u32(rng.below(6))) }

type Writer { rng: random.Rng, has_waits: Bool, register_count: Int = 0, text: Text = "" }
type Place { depth: Int = 0, can_break: Bool = false, can_continue: Bool = false }

const scratch = "r9"

const common_ops: List<Op> = [:add, :sub, :mul, :bit_xor, :lt, :select, :move, :move, :uniform]
const any_ops = Op.all.filter(op => op.kind is not :control and op is not :wait)

fn Writer.line(edit self, line: Str) { @text.add("{line}\n") }

fn Writer.register(edit self) -> Text { "r{@rng.below(@register_count)}" }

// The registers from r10 up count the rounds of loops, and r8 is never written.
fn Writer.operand(edit self) -> Text {
  match @rng.below(12) {
    0 | 1 => "{@rng.below(4)}"
    2 | 3 => "r{@rng.between(8, 12)}"
    else => @register()
  }
}

fn Writer.statements(edit self, place: Place) {
  for _ in 0..@rng.below(6) {
    match @rng.below(26) {
      0..=3 if place.depth < 4 => @branch(place)
      4 | 5 if place.depth < 3 => @repetition(place)
      6 if @has_waits => @line("wait")
      7 | 8 => @instruction([:output])
      9..=11 => @instruction(any_ops)
      12..=14 => @instruction([:load, :store])
      15 if place.can_break => @line("if {@operand()}\nbreak\nend")
      16 | 17 if place.can_continue => @line("if {@operand()}\ncontinue\nend")
      else => @instruction(common_ops)
    }
  }

  if place.depth == 0 { return }
  match @rng.below(24) {
    0..=3 if place.can_break => @line("break")
    4..=7 if place.can_continue => @line("continue")
    8 => @line("stop")
    else => {}
  }
}

fn Writer.instruction(edit self, choices: [Op]) {
  op = choices[@rng.below(choices.size)]
  target = if op.has_result() { "{@register()} = " } else { "" }
  operands = List.filled_by(op.operand_count, _ => @operand()).join(", ")
  @line("{target}{op.mnemonic} {operands}")
}

fn Writer.branch(edit self, place: Place) {
  inside = Place { ..place, depth: place.depth + 1 }
  condition = @operand()
  @line(
    if @rng.chance(0.7) { "{scratch} = and {condition}, 1\nif {scratch}" } else { "if {condition}" }
  )
  @statements(inside)
  if @rng.chance(0.5) {
    @line("else")
    @statements(inside)
  }

  @line("end")
}

fn Writer.repetition(edit self, place: Place) {
  inside = Place { depth: place.depth + 1, can_break: true, can_continue: true }
  counter = "r{10 + place.depth}"
  limit = @operand()
  count_round = """
    {counter} = add {counter}, 1
    {scratch} = and {limit}, 3
    {scratch} = lt {scratch}, {counter}
    if {scratch}
    break
    end
    """

  counts_first = @rng.chance(0.5)
  @line("{counter} = move -1\nloop")
  if counts_first { @line(count_round) }
  @statements(inside)
  if not counts_first or @rng.chance(0.3) {
    @line("next")
    if not counts_first { @line(count_round) }
    @statements(Place { ..inside, can_continue: false })
  }

  @line("end")
}
