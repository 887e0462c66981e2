import ../../tests/shader_text { shader_from }
import ../analysis { analyze }

test "the original, as a last resort, displaces every shared value" {
  shader = shader_from("r0 = pixel; r1 = load 0; if r1; r1 = move 2; end; store r0, r1")
  fitted = unchanged(analyze(shader))
  expect fitted.shader == shader and fitted.displaced.list() == [1, 3, 4]
}
