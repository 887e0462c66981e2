// Turns copies that have to happen all at once into instructions, with no spare register.

must not panic

part proofs/copies

import ../processor/shader { Instruction, Operand, unused }

pub data Transfer { target: Operand, source: Operand }

// Adds instructions that give each target what its source held before any of them ran. The targets
// are different registers, and a shared one doesn't have a private source.
pub fn add_copies(edit code: List<Instruction>, transfers: [Transfer]) {
  proved require transfers.size < u32.max_value()
  claim never panics
  claim terminates

  // Whatever the registers hold, the targets get their sources' values and no others change.
  claim (old code).is_prefix_of(code) and every start: Start {
    if start.at == (old code).size and have_own_targets(transfers) {
      are_done(transfers, code, start)
    }
  }

  // Most meetings of paths need one copy at most, and no tables.
  if transfers.size <= 1 {
    if transfers.first() is some(only) { add(edit code, move(only.target, only.source)) }
    return
  }

  var sources = Sources()
  for at, Transfer { target, source } in transfers {
    invariant sources.size <= at
    invariant if have_own_targets(transfers) {
      are_among(sources, transfers)
        and every earlier in transfers[..at] { sources.has(earlier.target) }
    }

    sources[target] = source
  }

  add_chains(edit code, edit sources, transfers)
  proof only_cycles(sources)
  add_cycles(edit code, edit sources, transfers)
}

// The source of each target that's yet to be written.
type Sources = Map<Operand, Operand>

// A register that nobody still has to read can be written, and that may free its source in turn.
fn add_chains(edit code: List<Instruction>, edit sources: Sources, transfers: [Transfer]) {
  proved require sources.size < u32.max_value()
  claim (old code).is_prefix_of(code)
  claim if are_among(old sources, transfers) {
    are_among(sources, transfers) and are_all_read(sources)
  }

  claim every start: Start {
    if is_under_way(transfers, old sources, old code, start, none) {
      is_under_way(transfers, sources, code, start, none)
    }
  }

  var reader_counts = Map<Operand, Int>()
  values = sources.values()
  for at, source in values {
    invariant reader_counts.size <= at
    invariant every place: Operand {
      (reader_counts.get(place) else 0) == values[..at].count_of(place)
    }

    reader_counts.increment(source)
  }

  for at, transfer in transfers {
    invariant counts_readers(reader_counts, sources) and is_part_of(sources, old sources)
    invariant (old code).is_prefix_of(code)
    invariant every earlier in transfers[..at] {
      not sources.has(earlier.target) or is_read(sources, earlier.target)
    }

    invariant every start: Start {
      if is_under_way(transfers, old sources, old code, start, none) {
        is_under_way(transfers, sources, code, start, none)
      }
    }

    var target = transfer.target
    while (reader_counts.get(target) else 0) == 0 and sources.swap_remove(target) is some(source) {
      invariant counts_readers(reader_counts, sources) and is_part_of(sources, old sources)
      invariant (old code).is_prefix_of(code)
      invariant every earlier in transfers[..at + 1] {
        earlier.target == target
          or not sources.has(earlier.target)
          or is_read(sources, earlier.target)
      }

      invariant every start: Start {
        if is_under_way(transfers, old sources, old code, start, none) {
          is_under_way(transfers, sources, code, start, none)
        }
      }

      decreases sources.size

      add(edit code, move(target, source))
      reader_counts.get_or_insert(source, 0) -= 1
      target = source
    }
  }
}

// Each swap finishes one register of a cycle, and passes the first one's value along.
fn add_cycles(edit code: List<Instruction>, edit sources: Sources, transfers: [Transfer]) {
  claim (old code).is_prefix_of(code)
  claim every start: Start {
    if is_under_way(transfers, old sources, old code, start, none)
        and are_cycles(old sources, none) {
      are_done(transfers, code, start)
    }
  }

  for at, transfer in transfers {
    invariant every earlier in transfers[..at] { not sources.has(earlier.target) }
    invariant if are_cycles(old sources, none) { are_cycles(sources, none) }
    invariant every start: Start {
      if is_under_way(transfers, old sources, old code, start, none)
          and are_cycles(old sources, none) {
        is_under_way(transfers, sources, code, start, none)
      }
    }

    if sources.has(transfer.target) {
      add_cycle(edit code, edit sources, transfer.target, proof_only(transfers))
    }
  }
}

fn add_cycle(
  edit code: List<Instruction>,
  edit sources: Sources,
  first: Operand,
  transfers: ProofOnly<[Transfer]>,
) {
  proved require sources.has(first)
  claim (old code).is_prefix_of(code)
    and is_part_of(sources, old sources)
    and not sources.has(first)
  claim if are_cycles(old sources, none) { are_cycles(sources, none) }
  claim every start: Start {
    if is_under_way(transfers, old sources, old code, start, none)
        and are_cycles(old sources, none) {
      is_under_way(transfers, sources, code, start, none)
    }
  }

  var target = first
  while sources.swap_remove(target) is some(source) and source != first {
    invariant (old code).is_prefix_of(code) and is_part_of(sources, old sources)
    invariant target == first or not sources.has(first)
    invariant if are_cycles(old sources, none) {
      sources.has(target) and are_cycles(sources, Gap { first, holder: target })
    }

    invariant every start: Start {
      if is_under_way(transfers, old sources, old code, start, none)
          and are_cycles(old sources, none) {
        is_under_way(transfers, sources, code, start, Gap { first, holder: target })
      }
    }

    decreases sources.size

    add_swap(edit code, target, source)
    target = source
  }
}

inline fn add_swap(edit code: List<Instruction>, a: Operand, b: Operand) {
  claim (old code).is_prefix_of(code)
  claim every start: Start {
    if 0 <= start.at <= (old code).size
        and a != b
        and a is not :literal(_)
        and b is not :literal(_) {
      every place: Operand {
        held(code, start, place)
          == held(old code, start, if place == a { b } else if place == b { a } else { place })
      }
    }
  }

  add(edit code, xor(a, b))
  add(edit code, xor(b, a))
  add(edit code, xor(a, b))
}

inline fn add(edit code: List<Instruction>, instruction: Instruction) {
  claim code == old code + [instruction]
  claim every start: Start {
    if 0 <= start.at <= (old code).size {
      every place: Operand {
        held(code, start, place)
          == if place == instruction.target {
            result_of(
              instruction,
              held(old code, start, instruction.operands[0]),
              held(old code, start, instruction.operands[1]),
            )
          } else {
            held(old code, start, place)
          }
      }
    }
  }

  code.push(instruction)
}

fn move(target: Operand, source: Operand) -> Instruction {
  Instruction { op: :move, target, operands: [source, unused, unused] }
}

fn xor(target: Operand, other: Operand) -> Instruction {
  Instruction { op: :bit_xor, target, operands: [target, other, unused] }
}
