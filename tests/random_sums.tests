// Random shaders that fold shared values into a varying sum, with other work here and there that
// makes it tempting to put the sum off.

import random
import ../processor/shader { Shader }
import ./shader_text { shader_from }

pub fn random_sum(seed: Int) -> Shader {
  var rng = random.new(seed)
  var code = "r0 = input 0; r1 = input 1; r5 = first r0;"
  var unread = List<Text>()
  for n in 10..rng.between(12, 40) {
    sources = ["load {n % 4}", "first r1", "uniform {n % 8}", "load r5", "add r5, {n}", "input 2"]
    code.add("r{n} = {sources[rng.below(sources.size)]};")
    unread.push("r0 = {if rng.chance(0.5) { "add" } else { "xor" }} r0, r{n};")
    if rng.chance(0.6) { code.add(replace(edit unread, []).join("")) }

    others = [
      "r1 = add r1, 1;",
      "r2 = input 3; store r2, 1;",
      "r2 = pixel; store r2, r1;",
      "if r1; output r5; end;",
    ]
    if rng.chance(0.15) { code.add(others[rng.below(others.size)]) }
  }

  shader_from("{code} {unread.join("")} r2 = input 3; store r2, 1; output r0")
}
