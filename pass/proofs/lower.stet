// What a budget promises. It's stated apart from budget/result_limits.stet, which enforces it.

part of lower

// What the budget promises of registers and length, for a shader whose usual result doesn't fit.
spec fn keeps_promises(fitted: Fitted, original: Shader, usual: Usual, budget: Int) -> Bool {
  RegisterCounts { private, shared } = fitted.shader.registers()
  size = fitted.shader.instructions.size
  if shared > budget or private > original.registers().private { return false }
  unlimited = usual.shader else return size <= 4 * original.instructions.size
  private <= unlimited.registers().private + (unlimited.registers().shared - budget) + 1
    and (private <= unlimited.registers().private
      or not fitted.displaced.is_empty()
      or (usual.is_delayed() and private <= usual.private_as_written))
    and (size <= 4 * original.instructions.size or size <= 4 * unlimited.instructions.size)
}
