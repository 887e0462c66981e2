fn shader_of(ops: [Op]) -> Shader { Shader.of(ops.map(op => Instruction { op })) }

test "branches and loops nest" {
  expect shader_of([]) succeeds
  expect shader_of([:begin_if, :stop, :begin_else, :wait, :end]) succeeds
  expect shader_of([
    :begin_loop,
    :begin_if,
    :skip_round,
    :end,
    :begin_next,
    :leave_loop,
    :end,
  ]) succeeds
  expect shader_of([:begin_loop, :begin_next, :begin_loop, :skip_round, :end, :end]) succeeds
}

test "bad nesting is refused where it goes wrong" {
  expect shader_of([:begin_else]) fails Invalid { at: 0, flaw: :stray_else }
  expect shader_of([:begin_if, :begin_else, :begin_else]) fails Invalid { at: 2, flaw: :stray_else }
  expect shader_of([:begin_loop, :begin_if, :begin_next]) fails Invalid { at: 2, flaw: :stray_next }
  expect shader_of([:begin_loop, :begin_next, :begin_next]) fails Invalid {
    at: 2,
    flaw: :stray_next,
  }

  expect shader_of([:begin_if, :end, :end]) fails Invalid { at: 2, flaw: :stray_end }
  expect shader_of([:begin_if, :leave_loop]) fails Invalid { at: 1, flaw: :stray_break }
  expect shader_of([:begin_loop, :end, :skip_round]) fails Invalid { at: 2, flaw: :stray_continue }
  expect shader_of([:begin_loop, :begin_next, :begin_if, :skip_round]) fails Invalid {
    at: 3,
    flaw: :stray_continue,
  }

  expect shader_of([:wait, :begin_if, :begin_else]) fails Invalid { at: 1, flaw: :unclosed }
}

fn flaw_of(op: Op, target: Operand, operand: Operand) -> Flaw? {
  Instruction { op, target, operands: [operand, unused, unused] }.flaw()
}

test flaw_of {
  :move, :private(0), :shared(0)       => none
  :move, :shared(0), :shared(1)        => none
  :vote_any, :shared(0), :private(0)   => none
  :move, :literal(1), :literal(1)      => :bad_target
  :output, :private(0), :private(0)    => :extra_operand
  :pixel, :private(0), :literal(1)     => :extra_operand
  :move, :shared(0), :private(0)       => :private_on_shared_unit
  :load, :shared(0), :private(0)       => :private_on_shared_unit
  :input, :shared(0), :literal(0)      => :private_on_shared_unit
  :atomic_add, :shared(0), :literal(0) => :private_on_shared_unit
}

test "a shader needs registers up to the highest that it names" {
  add = Instruction {
    op: :add,
    target: :private(4),
    operands: [:shared(65535), :literal(9), unused],
  }

  expect Shader.of([add]).registers() == RegisterCounts { private: 5, shared: 65536 }
  expect Shader.of([]).registers() == RegisterCounts { private: 0, shared: 0 }
}
