// What copies do to the registers, and how far they've got.

part of copies

// A position in the code, and what each register holds there.
pub data Start { at: Int, registers: Map<Operand, u32> }

pub spec fn at_first(start: Start, place: Operand) -> u32 {
  if place is :literal(bits) { bits } else { start.registers.get(place) else 0 }
}

// What a place holds once the code from the start on has run. That code is just moves and xors.
pub spec fn held(code: [Instruction], start: Start, place: Operand) -> u32 {
  if code.size <= max(start.at, 0) { return at_first(start, place) }
  (before, last) = (code[..code.size - 1], code[code.size - 1])
  if place != last.target { return held(before, start, place) }
  result_of(last, held(before, start, last.operands[0]), held(before, start, last.operands[1]))
}

pub spec fn result_of(instruction: Instruction, a: u32, b: u32) -> u32 {
  match instruction.op {
    :move => a
    :bit_xor => a ^ b
    else => 0
  }
}

pub spec fn have_own_targets(transfers: [Transfer]) -> Bool {
  every i, transfer in transfers {
    transfer.target is not :literal(_)
      and every j in 0..i { transfers[j].target != transfer.target }
  }
}

pub spec fn are_done(transfers: [Transfer], code: [Instruction], start: Start) -> Bool {
  every transfer in transfers {
    held(code, start, transfer.target) == at_first(start, transfer.source)
  } and leaves_others(transfers, code, start)
}

pub spec fn leaves_others(transfers: [Transfer], code: [Instruction], start: Start) -> Bool {
  every place: Operand {
    held(code, start, place) == at_first(start, place)
      or any transfer in transfers { transfer.target == place }
  }
}

// Partway around a cycle, the value that `first` had is in `holder`.
data Gap { first: Operand, holder: Operand }

spec fn now_in(place: Operand, gap: Gap?) -> Operand {
  if gap is some(Gap { first, holder }) and place == first { holder } else { place }
}

// Whether each transfer is either done, or still has its source's value to read.
spec fn is_under_way(
  transfers: [Transfer],
  sources: Sources,
  code: [Instruction],
  start: Start,
  gap: Gap?,
) -> Bool {
  0 <= start.at <= code.size
    and have_own_targets(transfers)
    and are_among(sources, transfers)
    and leaves_others(transfers, code, start)
    and every transfer in transfers {
      place = if sources.has(transfer.target) {
        now_in(transfer.source, gap)
      } else {
        transfer.target
      }

      held(code, start, place) == at_first(start, transfer.source)
    }
}

spec fn are_among(sources: Sources, transfers: [Transfer]) -> Bool {
  every target, source in sources {
    any transfer in transfers { transfer.target == target and transfer.source == source }
  }
}

spec fn is_part_of(sources: Sources, all: Sources) -> Bool {
  every target, source in sources { all.get(target) == source }
}

spec fn counts_readers(counts: Map<Operand, Int>, sources: Sources) -> Bool {
  every place: Operand {
    (counts.get(place) else 0) == sources.values().count_of(place)
  }
}

spec fn is_read(sources: Sources, place: Operand) -> Bool { sources.values().count_of(place) > 0 }

spec fn are_all_read(sources: Sources) -> Bool {
  every target, _ in sources { is_read(sources, target) }
}

// Whether each target reads another target, and no two read the same.
spec fn are_cycles(sources: Sources, gap: Gap?) -> Bool {
  every target, source in sources {
    (sources.has(source) or gap?.first == source)
      and (gap?.holder != source or gap?.first == source)
      and every other, its_source in sources { other == target or its_source != source }
  }
}

proof fn only_cycles(sources: Sources) {
  claim if are_all_read(sources) { are_cycles(sources, none) }

  if are_all_read(sources) {
    pigeonhole(sources.keys(), target => target, sources.values())
  }
}
