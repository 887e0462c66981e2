// What's known of an Ssa, and of the builder while it works.

part of ssa

// A merge's inputs, for claims.
pub spec fn Ssa.spec_inputs(self, merge: Merge) -> [Value] {
  end = merge.first_input + merge.input_count
  if end <= @merge_inputs.size { @merge_inputs[merge.first_input..end] } else { [] }
}

// Whether it has a row for each block, and every number in it stands for something.
pub spec fn Ssa.fits(self, flow: Flow) -> Bool { @fits_up_to(flow, flow.blocks.size) }

pub spec fn Ssa.fits_up_to(self, flow: Flow, block_count: Int) -> Bool {
  @steps.count() == block_count
    and @merges.count() == block_count
    and @has_sound_values(flow)
    and every step in @steps.items { @is_sound_step(step, flow) }
    and every merge in @merges.items { @is_sound_merge(merge) }
    and every block in 0..block_count { have_an_input_each(@merges.spec_row(block), flow, block) }
}

pub spec fn Ssa.has_sound_values(self, flow: Flow) -> Bool {
  @origins.size <= u32.max_value()
    and @origins[zero] is :literal(_)
    and every input in @merge_inputs { input < @origins.size }
    and every origin in @origins {
      match origin {
        :literal(_) => true
        :result(at) => at < flow.text_size()
        :merge(block, _) => 0 < block < flow.blocks.size
      }
    }
}

pub spec fn Ssa.is_sound_step(self, step: Step, flow: Flow) -> Bool {
  step.at < flow.text_size()
    and every operand in step.operands { operand < @origins.size }
    and if step.op.has_result() {
      @origins.get(step.result) is some(:result(at)) and at == step.at
    } else {
      step.result == zero
    }
}

pub spec fn Ssa.is_sound_merge(self, merge: Merge) -> Bool {
  @origins.get(merge.result) is some(:merge(_, _))
    and merge.input_count > 0
    and merge.first_input + merge.input_count <= @merge_inputs.size
}

// Whether each step is the operation at its position in the shader.
pub spec fn are_steps_of(steps: [Step], shader: Shader) -> Bool {
  every step in steps {
    shader.instructions.get(step.at) is some(own) and own.op == step.op
  }
}

// Whether the merges have an input for each way into the block.
pub spec fn have_an_input_each(merges: [Merge], flow: Flow, block: Int) -> Bool {
  every merge in merges { merge.input_count == flow.backward.spec_row(block).size }
}

// Whether the flow is over this shader, which has no more registers than these private ones.
spec fn is_over(shader: Shader, flow: Flow, register_count: Int) -> Bool {
  flow.text_size() == shader.instructions.size
    and 0 <= register_count <= 1 << 16
    and every instruction in shader.instructions {
      RegisterCounts { private: register_count }.covers_all(instruction)
    }
}

// Whether the builder has finished the blocks before this one.
spec fn Builder.is_at(self, flow: Flow, block: Int) -> Bool {
  @ssa.fits_up_to(flow, block)
    and have_an_input_each(@ssa.merges.open_row(), flow, block)
    and @held.size <= 1 << 16
    and is_table(@live, flow.blocks.size, @held.size)
    and @writers.count() == @held.size
    and every value in @held { value < @ssa.origins.size }
    and every origin in @ssa.origins {
      if origin is :merge(_, register) { register < @held.size }
    }
    and @handed_on.count() == block
    and every value in @handed_on.items { value < @ssa.origins.size }
    and every earlier in 0..block { @hands_on(flow, earlier, @handed_on.spec_row(earlier)) }
}

// Whether these are as many values as a block has to hand on.
spec fn Builder.hands_on(self, flow: Flow, block: Int, values: [Value]) -> Bool {
  if flow.forward.spec_row(block).last() is some(successor) and successor > block {
    values.size == @live.spec_row(successor).size
  }
}

// Whether each of these predecessors that's earlier in the text has handed on this many values.
spec fn Builder.has_handed_on(self, predecessors: [u32], block: Int, count: Int) -> Bool {
  every other in predecessors { other >= block or @handed_on.spec_row(other).size >= count }
}
