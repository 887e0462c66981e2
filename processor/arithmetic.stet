// What each calculation gives. The shared unit and the pixels' units agree to the bit, and no
// operands make one fault, so a calculation can be moved or dropped without anyone seeing.

must not panic

import ./shader { Op }

const not_a_number: u32 = 0x7fc0_0000

// Returns none if the operation isn't a calculation.
pub inline fn calculate(op: Op, a: u32, b: u32, c: u32, uniforms: [u32]) -> u32? {
  claim (result is not none) == (op.kind is :calculation)

  (x, y) = (F32.from_bits(a), F32.from_bits(b))
  match op {
    :uniform => read_buffer(uniforms, a)
    :move => a
    :select => if a != 0 { b } else { c }
    :add => a +% b
    :sub => a -% b
    :mul => a *% b
    :div => if b == 0 { 0 } else { u32.wrap(Int(i32.wrap(a)) / Int(i32.wrap(b))) }
    :rem => if b == 0 { a } else { u32.wrap(Int(i32.wrap(a)) % Int(i32.wrap(b))) }
    :bit_and => a & b
    :bit_or => a | b
    :bit_xor => a ^ b
    :shl => a <<% Int(b % 32)
    :shr => a >> Int(b % 32)
    :eq => u32(a == b)
    :lt => u32(i32.wrap(a) < i32.wrap(b))
    :fadd => float_bits(x + y)
    :fsub => float_bits(x - y)
    :fmul => float_bits(x * y)
    :fdiv => float_bits(x / y)
    :fsqrt => float_bits(x.sqrt())
    :flt => u32(x < y)
    :to_float => F32(i32.wrap(a)).bits()
    :to_int => if x.is_nan() {
      0
    } else {
      u32.wrap(x.to_int_clamped(i32.min_value(), i32.max_value()))
    }
    else => none
  }
}

// As on real graphics processors, a read past the end of a buffer gives 0.
pub fn read_buffer(buffer: [u32], index: u32) -> u32 { buffer.get(index) else 0 }

// Hosts disagree about the bits of a NaN, so this processor has only one.
fn float_bits(x: F32) -> u32 {
  if x.is_nan() { not_a_number } else { x.bits() }
}
