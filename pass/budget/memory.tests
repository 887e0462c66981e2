import ../../tests/shader_text { numbered, shader_from }
import ../analysis { analyze }
import ../lower { lower }

test "a low limit on live values doesn't cost an ordinary shader anything" {
  loads = numbered(3000, n => "r{n + 1} = load {n}")
  adds = numbered(3000, n => "r0 = add r0, r{n + 1}")
  shader = shader_from("{loads} r0 = input 0; {adds} {adds} output r0")
  expect lower(analyze(shader, 0), 1).registers().private == 1
}
