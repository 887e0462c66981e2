// Turns copies that have to happen all at once into instructions, with no spare register.

must not panic

import ../processor/shader { Instruction, Operand, unused }

pub data Transfer { target: Operand, source: Operand }

// Adds instructions that give each target what its source held before any of them ran. The targets
// are different registers, and a shared one doesn't have a private source.
pub fn add_copies(edit code: List<Instruction>, transfers: [Transfer]) {
  proved require transfers.size < u32.max_value()
  claim never panics
  claim terminates

  // Most meetings of paths need one copy at most, and no tables.
  if transfers.size <= 1 {
    for Transfer { target, source } in transfers { code.push(move(target, source)) }
    return
  }

  var sources = Map<Operand, Operand>(), reader_counts = Map<Operand, Int>()
  for at, Transfer { target, source } in transfers {
    invariant sources.size <= at and reader_counts.size <= at
    invariant every _, count in reader_counts { 0 < count <= at }
    invariant every _, other in sources { reader_counts.has(other) }

    sources[target] = source
    reader_counts.increment(source)
  }

  // A register that nobody still has to read can be written, and that may free its source in turn.
  for transfer in transfers {
    var target = transfer.target
    while (reader_counts.get(target) else 0) == 0 and sources.swap_remove(target) is some(source) {
      invariant every _, count in reader_counts { count >= sources.size - transfers.size }
      invariant sources.size <= transfers.size
        and every _, other in sources { reader_counts.has(other) }
      decreases sources.size

      code.push(move(target, source))
      reader_counts.get_or_insert(source, 0) -= 1
      target = source
    }
  }

  // Only cycles are left. Each swap finishes one register, and passes the first one's value along.
  for transfer in transfers {
    var target = transfer.target
    while sources.swap_remove(target) is some(source) and source != transfer.target {
      decreases sources.size

      code.extend([xor(target, source), xor(source, target), xor(target, source)])
      target = source
    }
  }
}

fn move(target: Operand, source: Operand) -> Instruction {
  Instruction { op: :move, target, operands: [source, unused, unused] }
}

fn xor(target: Operand, other: Operand) -> Instruction {
  Instruction { op: :bit_xor, target, operands: [target, other, unused] }
}
