import ./assembly { assemble }
import ./shader { unused }

const sample: List<u8> = concat(["LKS1", [2, 0, 0, 0], [21, 0, 1, 2, 1, 3, 0, 2, 4, 5, 6, 7], [8]])

test "the format, worked by hand" {
  shader = assemble("r513 = add s3, 0x07060504\nwait")
  expect encode(shader) == sample
  expect decode(sample) == shader
}

test "opcodes keep their numbers" {
  expect Op.all.map(op => op.mnemonic).join(" ")
    == "if else loop next end break continue stop wait output store load atomic_add pixel input "
      + "first any all uniform move select add sub mul div rem and or xor shl shr eq lt "
      + "fadd fsub fmul fdiv fsqrt flt to_float to_int"
}

test "decoding undoes encoding" (drafts: List<(Op, u16, [Operand; 3])>) {
  var instructions = List<Instruction>()
  for (op, target, operands) in drafts {
    if op.kind is :control { continue }
    var instruction = Instruction {
      op,
      target: if op.has_result() { :private(target) } else { unused },
    }

    for i in 0..op.operand_count { instruction.operands[i] = operands[i] }
    instructions.push(instruction)
  }

  shader = Shader.of(instructions)
  expect decode(encode(shader)) == shader
}

test "bytecode that's cut short anywhere is refused, at the start of what was cut" {
  for size in 0..4 { expect decode(sample[..size]) fails Damaged.not_a_shader }
  for size in 4..8 { expect decode(sample[..size]) fails Damaged.truncated(4) }
  for size in 8..20 { expect decode(sample[..size]) fails Damaged.truncated(8) }
  expect decode(sample[..20]) fails Damaged.truncated(20)
}

fn complaint(count: u32, body: [u8]) -> Text {
  _ = decode(concat(["LKS1", count.le_bytes(), body])) catch problem { return "{problem}" }
  "accepted"
}

test complaint {
  0, []            => "accepted"
  0xffff_ffff, [8] => "the bytecode ends too soon to hold what begins at byte 9"
  2, [8, 9, 2, 0]  => "the bytecode ends too soon to hold what begins at byte 9"
  2, [8, 200]      => "byte 9 isn't an opcode"
  1, [9, 3, 0, 0]  => "byte 9 isn't a kind of operand"
  1, [8, 8]        => "there's more after the last instruction, at byte 9"
  2, [8, 4]        => "instruction 1: this `end` has nothing to close"
}
