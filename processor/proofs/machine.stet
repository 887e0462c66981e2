// What's known of the simulator while it runs.

part of machine

// Whether the masks have just the constructs that are open at this position.
spec fn Masks.are_at(self, shader: Shader, at: Int) -> Bool {
  if not 0 <= at <= shader.instructions.size { return false }
  ops = open_after(shader.instructions[..at])
  match_up(@open, ops)
    and @loops.size == @open.count(construct => construct is :repetition(_))
    and every depth, construct in @open {
      if construct is :repetition(start) {
        start <= shader.instructions.size
          and open_after(shader.instructions[..start]) == ops[..depth] + [Op.begin_loop]
      }
    }
}

spec fn match_up(open: [Construct], ops: [Op]) -> Bool {
  open.size == ops.size and every depth, construct in open {
    (construct is :repetition(_)) == (ops[depth] is :begin_loop | :begin_next)
  }
}

proof fn in_a_loop(open: [Construct], ops: [Op]) {
  require match_up(open, ops)
  claim if loop_part_of(ops) is not none {
    open.count(construct => construct is :repetition(_)) > 0
  }

  if ops.size > 0 { in_a_loop(open[..open.size - 1], ops[..ops.size - 1]) }
}

spec fn Group.has_room_for(self, registers: RegisterCounts) -> Bool {
  @private.size == registers.private * @pixels.size and @shared.size == registers.shared
}

spec fn Group.has_room_for_all(self, instruction: Instruction) -> Bool {
  @has_place(instruction.target) and every operand in instruction.operands { @has_place(operand) }
}

spec fn Group.has_place(self, operand: Operand) -> Bool {
  match operand {
    :private(number) => (number + 1) * @pixels.size <= @private.size
    :shared(number) => number < @shared.size
    :literal(_) => true
  }
}
