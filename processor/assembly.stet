// Shaders as text, with one instruction on each line:
//
//   r1 = fmul r0, 0.5   // a comment
//   if s2
//
// r0 is a private register, and s0 a shared one. A literal is 32 bits, written as a whole number, a
// float with a point in it, or hex.

must not panic

import ./shader { Instruction, Op, Operand, Shader }

// Lines are counted from 1.
pub data BadAssembly { line: Int, message: Text }

BadAssembly is Shown {
  fn text(self) -> Text { "line {@line}: {@message}" }
}

pub fn assemble(text: Str) -> Shader fails BadAssembly {
  var instructions = List<Instruction>(), line_numbers = List<Int>()
  for index, line in text.lines() {
    code = line.cut_text("//").0.trim()
    if code.is_empty() { continue }
    instructions.push(parse_instruction(code, index + 1))
    line_numbers.push(index + 1)
  }

  Shader.of(instructions) catch invalid {
    fail BadAssembly { line: line_numbers[invalid.at], message: invalid.flaw.description }
  }
}

fn parse_instruction(code: Str, line: Int) -> Instruction fails BadAssembly {
  (before, after) = code.cut('=')
  call = (after else before).trim()
  mnemonic = call.words().first() else ""
  op = Op.all.first_where(op => op.mnemonic == mnemonic)
    else fail BadAssembly { line, message: "there's no operation called `{mnemonic}`" }

  var instruction = Instruction { op }
  if after is not none {
    if not op.has_result() {
      fail BadAssembly { line, message: "`{mnemonic}` has no result" }
    }

    instruction.target = parse_operand(before.trim(), line)
  }

  rest = call.trim_prefix(mnemonic)
  words = if rest.is_empty() { List<Str>() } else { rest.split(',').list() }
  if words.size != op.operand_count {
    fail BadAssembly {
      line,
      message: "`{mnemonic}` takes {op.operand_count.with_noun("operand", "operands")}",
    }
  }

  for i, word in words { instruction.operands[i] = parse_operand(word.trim(), line) }
  instruction
}

fn parse_operand(word: Str, line: Int) -> Operand fails BadAssembly {
  operand_of(word)
    else fail BadAssembly { line, message: "`{word}` isn't a register or a 32-bit number" }
}

fn operand_of(word: Str) -> Operand? {
  if word.strip_prefix("r") is some(digits) { return :private(try u16.of(try digits.to_u64())) }
  if word.strip_prefix("s") is some(digits) { return :shared(try u16.of(try digits.to_u64())) }
  if word.strip_prefix("0x") is some(digits) {
    return :literal(try u32.of(try digits.parse_digits(16)))
  }

  if word.has('.') {
    float = try word.to_f32()
    return if float.is_finite() { :literal(float.bits()) } else { none }
  }

  number = try word.to_int()
  :literal(if number < 0 { u32.wrap(try i32.of(number)) } else { try u32.of(number) })
}

// With no limit, a listing's size would grow with the square of the shader's depth.
const max_indent = 32

// Returns text that `assemble` turns back into the same shader.
pub fn listing(shader: Shader) -> Text {
  var text = "", depth = 0
  for instruction in shader.instructions {
    if instruction.op is :begin_else | :begin_next | :end { depth -= 1 }
    for _ in 0..min(depth, max_indent) { text.add("  ") }
    text.add("{instruction_text(instruction)}\n")
    if instruction.op is :begin_if | :begin_else | :begin_loop | :begin_next { depth += 1 }
  }

  text
}

pub fn instruction_text(instruction: Instruction) -> Text {
  op = instruction.op
  var text = if op.has_result() {
    "{operand_text(instruction.target)} = {op.mnemonic}"
  } else {
    "{op.mnemonic}"
  }

  for i in 0..op.operand_count {
    text.add(if i == 0 { " " } else { ", " })
    text.add(operand_text(instruction.operands[i]))
  }

  text
}

pub fn operand_text(operand: Operand) -> Text {
  match operand {
    :private(number) => "r{number}"
    :shared(number) => "s{number}"
    :literal(bits) => literal_text(bits)
  }
}

// A literal has no type, so this guesses which spelling its author used.
fn literal_text(bits: u32) -> Text {
  // As floats, these would all be subnormal or not numbers.
  whole = Int(i32.wrap(bits))
  if whole.abs() < 1 << 23 { return "{whole}" }

  float = "{F32.from_bits(bits)}"
  spelled = if float.has('.') { float } else { "{float}.0" }
  if spelled.size <= 9 and operand_of(spelled) == Operand.literal(bits) {
    spelled
  } else {
    "0x{bits.hex(8)}"
  }
}
