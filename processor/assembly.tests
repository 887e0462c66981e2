const sample = """
  r0 = input 0
  s1 = uniform 3
  loop
    r1 = flt r0, 0.5
    if r1
      break
    else
      r0 = select s1, -7, 0xdeadbeef
    end
  next
    wait
  end
  output r0

  """

test "a listing is the text that was assembled" { expect listing(assemble(sample)) == sample }

test "spaces, blank lines and comments are ignored" {
  expect assemble("\n  // a note\r\nr1=add\tr0 ,2 // = twice\n") == assemble("r1 = add r0, 2")
}

test operand_of {
  "r65535"      => :private(65535)
  "s0"          => :shared(0)
  "4294967295"  => :literal(0xffff_ffff)
  "-2147483648" => :literal(0x8000_0000)
  "1.0"         => :literal(0x3f80_0000)
  "0xff"        => :literal(255)
  "r65536"      => none
  "r-1"         => none
  "4294967296"  => none
  "-2147483649" => none
  "0x100000000" => none
  "1.0e99"      => none
  ""            => none
}

test "every operand reads back as it was written" (operand: Operand) {
  expect operand_of(operand_text(operand)) == operand
}

fn complaint(text: Str) -> Text {
  _ = assemble(text) catch bad { return "{bad}" }
  "accepted"
}

test complaint {
  "wait\n\njump 3"    => "line 3: there's no operation called `jump`"
  "r0 = add r1"       => "line 1: `add` takes 2 operands"
  "r0 = move x"       => "line 1: `x` isn't a register or a 32-bit number"
  "0 = wait"          => "line 1: `wait` has no result"
  "add r0, r1"        => "line 1: the result has to go to a register"
  "// a note\nloop\n" => "line 2: this has no `end`"
}

test "a long chain of else-ifs has a listing of a fair size" {
  shader = assemble("if r0\nelse\n".repeat(2000) + "end\n".repeat(2000))
  expect listing(shader).size < 1_000_000
}

test "a listing is indented for 32 levels of nesting, and no further" {
  lines = listing(assemble("{"if r0\n".repeat(40)}wait\n{"end\n".repeat(40)}")).lines()
  expect lines[31] == "{" ".repeat(62)}if r0"
  expect lines[each(32, 33)] == "{" ".repeat(64)}if r0"
  expect lines[40] == "{" ".repeat(64)}wait"
}

type Depth = Int where 0 <= it <= 100

test "however a shader nests, its listing has short lines and reads back" (
  levels: List<(Bool, Depth)>,
  operand: Operand,
) {
  word = operand_text(operand)
  var text = "r65535 = select {word}, {word}, {word}\n"
  for (is_loop, depth) in levels.first_items(8) {
    opening = if is_loop { "loop\nnext\n" } else { "if {word}\nelse\n" }
    text = opening.repeat(depth) + text + "end\n".repeat(depth)
  }

  shader = assemble(text)
  lines = listing(shader).lines().map(line => line.size)
  expect lines.size == shader.instructions.size and lines.all(size => size <= 120)
  expect assemble(listing(shader)) == shader
}
