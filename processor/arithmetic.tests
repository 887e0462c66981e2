fn whole(op: Op, a: i32, b: i32) -> i32? {
  i32.wrap(try calculate(op, u32.wrap(a), u32.wrap(b), 77, [10, 11]))
}

test whole {
  :uniform, 1, 0        => 11
  :uniform, 2, 0        => 0
  :move, 5, 0           => 5
  :select, 2, 5         => 5
  :select, 0, 5         => 77
  :add, 2147483647, 1   => -2147483648
  :sub, 3, 5            => -2
  :mul, -3, 5           => -15
  :div, -7, 2           => -3
  :div, 7, 0            => 0
  :div, -2147483648, -1 => -2147483648
  :rem, -7, 2           => -1
  :rem, 7, 0            => 7
  :bit_and, 12, 10      => 8
  :bit_or, 12, 10       => 14
  :bit_xor, 12, 10      => 6
  :shl, 3, 33           => 6
  :shr, -1, 28          => 15
  :eq, 4, 4             => 1
  :lt, -1, 0            => 1
  :lt, 0, 0             => 0
  :load, 0, 0           => none
}

fn float(op: Op, x: F32, y: F32) -> u32? { calculate(op, x.bits(), y.bits(), 0, []) }

test float {
  :fadd, 1.5, 2.0    => 0x4060_0000  // 3.5
  :fsub, 1.5, 2.0    => 0xbf00_0000  // -0.5
  :fmul, 1.5, 2.0    => 0x4040_0000  // 3
  :fdiv, 1.5, 2.0    => 0x3f40_0000  // 0.75
  :fdiv, 0.0, 0.0    => 0x7fc0_0000
  :fsqrt, 2.25, 0.0  => 0x3fc0_0000  // 1.5
  :fsqrt, -1.0, 0.0  => 0x7fc0_0000
  :flt, -2.0, -1.0   => 1
  :flt, 1.0, 1.0     => 0
  :to_int, -2.9, 0.0 => 0xffff_fffe
  :to_int, 1e20, 0.0 => 0x7fff_ffff
}

expect float(:to_int, F32.nan(), 0.0) == 0
expect calculate(:to_float, 0xffff_fffe, 0, 0, []) == F32(-2).bits()
