// Keeps the search for a budget's result within the memory that README.md says to allow.
//
// The usual result can be as large as `max_live` lets it be, so four times its length is no limit
// on memory. The costs here are bytes at the search's peak, when several drafts and results are
// held at once. They're measured, and test/hostile_memory.sh checks them.

must not panic

import ../../processor/bytecode { encode }
import ../analysis { Analysis }
import ../limits { default_max_live }
import ../ssa { Ssa }

const allowed_at_default_limit = 3e9
const allowed_per_byte_of_code = 250.0

// A small shader isn't cut short to save less than a program takes to start.
const always_allowed = 1e6

const per_value = 100.0
const per_merge_input = 28.0
const per_block = 60.0
const per_step = 115.0
const per_instruction_read = 80.0
const per_instruction_written = 95.0

// Returns how many steps a rewriting of the usual result may have, given that result's length.
pub fn affordable_steps(analysis: Analysis, usual: Ssa, length: Size) -> Int {
  allowed = allowed_at_default_limit * F64(analysis.max_live) / F64(default_max_live)
    + allowed_per_byte_of_code * F64(encode(analysis.shader).size)

  // Displacing can add a copy for each input of a merge, even if the usual result has none.
  taken = per_value * F64(usual.origins.size)
    + per_merge_input * F64(usual.merge_inputs.size)
    + per_block * F64(analysis.flow.blocks.size)
    + per_instruction_read * F64(analysis.shader.instructions.size)
    + per_instruction_written * F64(max(length, usual.merge_inputs.size))

  ((max(allowed, always_allowed) - taken) / per_step).to_int_clamped(0, u32.max_value())
}
