import ../../tests/helpers { shader_from }
import ../analysis { analyze }
import ../lower { lower }

test "a low limit on live values doesn't cost an ordinary shader anything" {
  loads = List.filled_by(3000, n => "r{n + 1} = load {n};").join("")
  adds = List.filled_by(3000, n => "r0 = add r0, r{n + 1};").join("")
  shader = shader_from("{loads} r0 = input 0; {adds} {adds} output r0")
  expect lower(analyze(shader, 0), 1).registers().private == 1
}
