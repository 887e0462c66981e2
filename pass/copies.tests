import ../processor/machine
import ../processor/shader { Shader }

// The shared registers and the literal come first, since a shared register can only read those.
const places: List<Operand> = [
  :literal(99),
  :shared(0),
  :shared(1),
  :private(0),
  :private(1),
  :private(2),
  :private(3),
]

const contents: List<u32> = [99, 1, 2, 4, 8, 16, 32]

test "every way to fill two shared and four private registers works" {
  for way in 0..3 * 3 * 7.pow(4) {
    var code = List<Instruction>(), transfers = List<Transfer>(), expected = List<u32>(), rest = way
    for i in 1..places.size {
      choices = if places[i] is :shared(_) { 3 } else { 7 }
      from = rest % choices
      rest /= choices
      code.push(move(places[i], :literal(contents[i])))
      if from != i {
        transfers.push(Transfer { target: places[i], source: places[from] })
      }

      expected.push(contents[from])
    }

    add_copies(edit code, transfers)
    for place in places[1..] {
      code.push(Instruction { op: :output, operands: [place, unused, unused] })
    }

    expect machine.run(Shader.of(code), [[]], [], 0).outputs[0] == expected
  }
}
