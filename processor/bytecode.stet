// Shaders as bytes. Numbers are little-endian.
//
//   4 bytes   "LKS1"
//   4 bytes   how many instructions follow
//
// An instruction is its opcode in one byte, then its target if it has a result, and then its
// operands. A target or an operand is one of:
//
//   0, and 2 bytes   a private register
//   1, and 2 bytes   a shared register
//   2, and 4 bytes   a literal

must not panic

import ./shader { Instruction, Invalid, Op, Operand, Shader }

const magic = "LKS1"
const header_size = 8
const longest_instruction = 1 + 4 * 5  // An opcode, a target and three operands.

// The numbers are offsets in the bytecode.
pub type Damaged =
  | not_a_shader
  | truncated(Size)  // The count or the instruction that begins here isn't all there.
  | unknown_opcode(Size)
  | unknown_operand_tag(Size)
  | trailing_bytes(Size)

Damaged is Shown {
  fn text(self) -> Text {
    match self {
      :not_a_shader => "the bytecode doesn't begin with {magic}"
      :truncated(offset) => "the bytecode ends too soon to hold what begins at byte {offset}"
      :unknown_opcode(offset) => "byte {offset} isn't an opcode"
      :unknown_operand_tag(offset) => "byte {offset} isn't a kind of operand"
      :trailing_bytes(offset) => "there's more after the last instruction, at byte {offset}"
    }
  }
}

pub fn encode(shader: Shader) -> List<u8> {
  var bytes = copy magic.bytes
  bytes.put_le32(u32(shader.instructions.size))
  for instruction in shader.instructions {
    bytes.push(u8(Int(instruction.op)))
    if instruction.op.has_result() { put_operand(edit bytes, instruction.target) }
    for i in 0..instruction.op.operand_count { put_operand(edit bytes, instruction.operands[i]) }
  }

  bytes
}

fn put_operand(edit bytes: List<u8>, operand: Operand) {
  match operand {
    :private(number) => {
      bytes.push(0)
      bytes.put_le16(number)
    }
    :shared(number) => {
      bytes.push(1)
      bytes.put_le16(number)
    }
    :literal(bits) => {
      bytes.push(2)
      bytes.put_le32(bits)
    }
  }
}

// Whether the bytes really have this damage, at this place.
spec fn has_damage(bytes: [u8], damage: Damaged) -> Bool {
  match damage {
    :not_a_shader => not bytes.starts_with(magic)
    :truncated(offset) => offset <= bytes.size < offset + longest_instruction
    :unknown_opcode(offset) => offset < bytes.size and bytes[offset] >= Op.all.size
    :unknown_operand_tag(offset) => offset < bytes.size and bytes[offset] > 2
    :trailing_bytes(offset) => header_size <= offset < bytes.size
  }
}

pub fn decode(bytes: [u8]) -> Shader fails Damaged | Invalid {
  claim terminates
  claim if fails Damaged(damage) { has_damage(bytes, damage) }

  if not bytes.starts_with(magic) { fail Damaged.not_a_shader }
  count = bytes.le32(magic.size) else fail Damaged.truncated(magic.size)

  var instructions = List<Instruction>()
  var offset: Size = header_size
  for _ in 0..count { instructions.push(read_instruction(bytes, edit offset)) }

  if offset < bytes.size { fail Damaged.trailing_bytes(offset) }
  Shader.of(instructions)
}

inline fn read_instruction(bytes: [u8], edit offset: Size) -> Instruction fails Damaged {
  start = offset
  opcode = bytes.get(offset) else fail :truncated(start)
  op = Op.all.get(opcode) else fail :unknown_opcode(offset)
  offset += 1

  var instruction = Instruction { op }
  if op.has_result() { instruction.target = read_operand(bytes, edit offset, start) }
  for i in 0..op.operand_count {
    instruction.operands[i] = read_operand(bytes, edit offset, start)
  }

  instruction
}

// `start` is where the operand's instruction begins.
inline fn read_operand(bytes: [u8], edit offset: Size, start: Size) -> Operand fails Damaged {
  tag = bytes.get(offset) else fail :truncated(start)
  if tag > 2 { fail :unknown_operand_tag(offset) }
  if tag == 2 {
    bits = bytes.le32(offset + 1) else fail :truncated(start)
    offset += 5
    return :literal(bits)
  }

  number = bytes.le16(offset + 1) else fail :truncated(start)
  offset += 3
  if tag == 0 { :private(number) } else { :shared(number) }
}
