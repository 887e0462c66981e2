import ../tests/shader_text { shader_from }

// Lists each block's exit and the blocks that it leads to.
fn outline(code: Str) -> Text {
  flow = Flow.of(shader_from(code))
  List.filled_by(flow.blocks.size, n => "{flow.blocks[n].exit.name}{flow.successors(n)}").join(" ")
}

test outline {
  ""                             => "finish[]"
  "if r0; wait; else; wait; end" => "begin_if[1, 2] begin_else[3] end_if[3] finish[]"
  "if r0; wait; end"             => "begin_if[1, 2] begin_else[3] end_if[3] finish[]"
  "loop; end"                    => "begin_loop[1] begin_next[2] end_loop[1] finish[]"
  "stop; if r0; end"             => "stop[] begin_if[] begin_else[] end_if[] finish[]"
}

test "break goes past the loop, and continue goes to its next part" {
  expect outline("loop; if r0; continue; end; next; break; end")
    == "begin_loop[1] begin_if[2, 4] skip_round[6] begin_else[] end_if[5] begin_next[6] leave_loop[8] end_loop[] finish[]"
}

test "a block knows its instructions and its innermost loop" {
  flow = Flow.of(shader_from("wait; loop; loop; break; end; wait; wait; end"))
  expect flow.blocks.map(block => (block.start, block.end))
    == [(0, 1), (2, 2), (3, 3), (4, 4), (4, 4), (5, 7), (7, 7), (8, 8)]
  expect flow.blocks.map(block => block.in_loop) == [none, 0, 1, 1, 1, 0, 0, none]
}
