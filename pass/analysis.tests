import ../tests/helpers { places_at }
import ../tests/plain_processor { observe }
import ../tests/random_shaders { random_trial }
import ../tests/shader_text { shader_from }

// Says how each `output` is marked. r0 varies and r1 is shared.
fn outputs(code: Str) -> Text {
  analysis = analyze(shader_from("r0 = input 0; r1 = uniform 0; {code}"))
  var marks = List<Text>()
  for at, instruction in analysis.shader.instructions {
    if instruction.op is :output {
      marks.push(analysis.sharing(:operand(at, 0)).map(s => "{s.name}") else "unreached")
    }
  }

  marks.join(" ")
}

test "arithmetic varies if an operand does" {
  expect outputs(
    "r2 = mul r1, 3; output r2; r2 = add r2, r0; output r2; r2 = move 1; output r2; output r7"
  ) == "shared varying shared shared"
  expect outputs("r2 = select r0, 1, 2; output r2; r2 = uniform r0; output r2") == "varying varying"
}

test "a vote is shared, an atomic varies, and a load follows its address" {
  expect outputs("r2 = first r0; output r2; r2 = atomic_add 0, 1; output r2") == "shared varying"
  expect outputs("store r1, r0; r2 = load r1; output r2; r2 = load r0; output r2")
    == "shared varying"
}

test "a value is shared inside a split branch, and varies once the arms meet" {
  expect outputs("if r0; r2 = move 1; output r2; end; output r2; output r1")
    == "shared varying shared"
  expect outputs("if r1; r2 = move 1; else; r2 = move 2; end; output r2") == "shared"
  expect outputs("if r0; if r1; r2 = move 1; end; output r2; end") == "shared"
}

test "a value stays shared if only one arm gets to the end" {
  expect outputs("if r0; r2 = move 1; stop; else; r2 = move 2; end; output r2") == "shared"
}

test "a counter is shared inside an uneven loop, and varying after it" {
  counting = "loop; r2 = add r2, 1; output r2; r3 = eq r2, LIMIT; if r3; break; end; end; output r2; output r1"
  expect outputs(counting.replace("LIMIT", "r0")) == "shared varying shared"
  expect outputs(counting.replace("LIMIT", "r1")) == "shared shared shared"
}

test "even a constant varies if it's carried out of an uneven loop" {
  expect outputs("loop; r2 = move 5; if r0; break; end; end; output r2") == "varying"
}

test "a break on a shared condition is uneven if some pixels can skip it" {
  expect outputs("loop; r2 = add r2, 1; if r0; continue; end; if r1; break; end; end; output r2")
    == "varying"
  expect outputs("loop; r2 = add r2, 1; if r1; break; end; if r0; continue; end; end; output r2")
    == "shared"
  expect outputs(
    "loop; if r0; continue; end; next; r2 = add r2, 1; if r1; break; end; end; output r2"
  ) == "shared"
}

test "a value that only some pixels update varies in the next round" {
  expect outputs("loop; output r2; if r0; continue; end; r2 = add r2, 1; end") == "varying"
}

test "an uneven inner loop doesn't make the outer one uneven" {
  expect outputs(
    "loop; r2 = add r2, 1; loop; r3 = add r3, 1; if r0; break; end; end; if r1; break; end; end; output r2; output r3"
  ) == "shared varying"
}

test "pixels that stop carry nothing out of a loop" {
  expect outputs("loop; r2 = add r2, 1; if r0; stop; end; if r1; break; end; end; output r2")
    == "shared"
}

test "a place that doesn't exist or never runs has no mark" {
  analysis = analyze(shader_from("output r0; stop; r0 = pixel"))
  place =
    each(Place.result(0), :operand(0, 1), :operand(0, -1), :result(2), :result(3), :result(-1))
  expect analysis.sharing(place) is none
  expect outputs("loop; end; output r0") == "unreached"
}

test "a shader that has shared registers is refused" {
  expect analyze(shader_from("output s0")) fails AlreadyShared {}
}

test "pixels never disagree on a value that's marked shared" {
  for seed in 0..3000 {
    trial = random_trial(seed)
    (analysis, seen) = (analyze(trial.shader), observe(trial))
    for at in seen.differing_results {
      expect (seed, analysis.sharing(:result(at))) == (seed, some(:varying))
    }

    for (at, i) in seen.differing_operands {
      expect (seed, analysis.sharing(:operand(at, i))) == (seed, some(:varying))
    }
  }
}

test "a chain leads back through a loop and a branch to an input" {
  analysis = analyze(
    shader_from(
      "r0 = input 0; r0 = lt r0, 9; loop; r1 = add r1, 1; if r0; break; end; end; output r1"
    )
  )
  expect analysis.explain(analysis.causes(:operand(8, 0))).lines() == [
    "   7  end                      r1 is carried out of a loop that pixels leave at different times",
    "   5  break                    is taken by only some pixels",
    "   4  if r0                    splits the group",
    "   1  r0 = lt r0, 9            has a varying operand",
    "   0  r0 = input 0             gives each pixel its own result",
  ]
}

// The causes of the last instruction's first operand.
fn last_causes(code: Str) -> List<(Int, Reason)> {
  analysis = analyze(shader_from(code))
  analysis.causes(:operand(analysis.shader.instructions.size - 1, 0))
    .map(cause => (Int(cause.at), cause.reason))
}

test "a merge blames the branch, or else the value that comes in" {
  expect last_causes("r0 = pixel; if r0; r1 = move 1; end; output r1")
    == [(3, :merged(1)), (1, :splits), (0, :per_pixel)]
  expect last_causes("if r0; r1 = pixel; end; output r1") == [(2, :inherited(1)), (1, :per_pixel)]
}

test "a chain says which merge only passes a value on, and which makes it vary" {
  analysis =
    analyze(shader_from("r0 = pixel; if r0; r1 = move 1; end; if 1; r1 = move 2; end; output r1"))
  expect analysis.explain(analysis.causes(:operand(7, 0))).lines() == [
    "   6  end                      r1 already varies on a path that leads here",
    "   3  end                      r1 depends on which path a pixel took",
    "   1  if r0                    splits the group",
    "   0  r0 = pixel               gives each pixel its own result",
  ]
}

test "a chain names the continue that made a break uneven" {
  expect last_causes(
    "r0 = pixel; loop; r1 = add r1, 1; if r0; continue; end; break; end; output r1"
  ) == [(7, :carried_out(1)), (6, :some_break), (4, :some_continue), (3, :splits), (0, :per_pixel)]
}

test "a chain doesn't go the long way round because of the branches in between" {
  start = "r0 = pixel; r1 = input 0; r1 = add r1, 1; r1 = add r1, 1;"
  nest = "if r0; if 1; if 1; if 1; if r1; wait; end; end; end; end; end"
  expect analyze(shader_from(start + nest)).wait_causes(9).map(cause => (cause.at, cause.reason))
    == [(4, :splits), (0, :per_pixel)]
}

// Checks a chain against the shader's text and the marks.
fn expect_true_chain(analysis: Analysis, causes: [Cause]) {
  expect causes.find_where(cause => cause.reason is :per_pixel) == causes.size - 1
  for i, Cause { at, reason } in causes {
    op = analysis.shader.instructions[at].op
    due_to = causes.get(i + 1)?.reason
    reads_rest = [0, 1, 2].any(index => analysis.causes(:operand(at, index)) == causes[i + 1..])
    expect match reason {
      :per_pixel => op is :pixel | :input | :atomic_add
      :computed => op.has_result() and reads_rest
      :splits => op is :begin_if and reads_rest
      :inherited(_) => op is :begin_loop | :begin_next | :end
      :merged(_) => op is :begin_next | :end and due_to is some(:splits | :some_continue)
      :carried_out(_) => op is :end and due_to == :some_break
      :some_continue => op is :skip_round and due_to is some(:splits | :some_continue)
      :some_stop =>
        op is :stop and due_to is some(:splits | :some_continue | :some_break | :some_stop)
      :some_break => op is :leave_loop and due_to is some(:splits | :some_continue)
    }
  }
}

test "every varying value has a true chain of causes, and no other has one" {
  for seed in 0..300 {
    analysis = analyze(random_trial(seed).shader)
    for at in 0..analysis.shader.instructions.size {
      for place in places_at(at) {
        causes = analysis.causes(place)
        expect causes.is_empty() == (analysis.sharing(place) != :varying)
        if not causes.is_empty() { expect_true_chain(analysis, causes) }
      }
    }
  }
}

// If no link offers a shorter chain than the one that's given, then no series of links does.
test "every chain has as few causes as can be" {
  for seed in 0..1000 {
    analysis = analyze(random_trial(seed).shader)
    spread = analysis.dependences.spread
    for Link { cause, effect } in spread.links {
      if not spread.varies(cause) { continue }
      rest = if cause == spread.root { 0 } else { analysis.causes_of(cause).size }
      offered = rest + Int(analysis.cause_at(effect, cause) is not none)
      expect (seed, effect, analysis.causes_of(effect).size <= offered) == (seed, effect, true)
    }
  }
}

// Says which waits are flagged. r0 varies and r1 is shared.
fn waits(code: Str) -> Text {
  analysis = analyze(shader_from("r0 = input 0; r1 = uniform 0; {code}"))
  var marks = List<Str>()
  for at, instruction in analysis.shader.instructions {
    if instruction.op is :wait {
      marks.push(if analysis.split_waits().has(at) { "split" } else { "whole" })
    }
  }

  marks.join(" ")
}

test waits {
  "wait; if r0; wait; else; wait; end; wait"                => "whole split split whole"
  "if r1; wait; end; r2 = any r0; if r2; wait; end"         => "whole whole"
  "if r0; loop; if r1; wait; end; break; end; end"          => "split"
  "loop; wait; if r0; break; end; end; wait"                => "split whole"
  "loop; wait; if r1; break; end; end"                      => "whole"
  "loop; wait; if r0; continue; end; wait; next; wait; end" => "whole split whole"
  "wait; if r0; stop; end; wait"                            => "whole split"
  "if r1; stop; end; wait"                                  => "whole"
  "loop; wait; if r0; stop; end; end"                       => "split"
  "if r1; if r0; stop; end; else; wait; end; wait"          => "whole split"
}

test "a split doesn't flag a wait that none of its pixels can get to while they're apart" {
  expect waits(
    each(
      "loop; wait; if r0; break; end; output 1; break; end",
      "loop; wait; if r0; stop; end; break; end",
      "if r1; if r0; stop; end; output 1; stop; end; wait",
      "if r1; if r0; stop; else; stop; end; end; wait",
      "loop; if r1; if r0; continue; end; continue; end; wait; end",
      "loop; wait; if r1; if r0; break; end; break; end; end",
    )
  ) == "whole"
}

test "a flagged wait has a chain of causes" {
  analysis = analyze(shader_from("r0 = pixel; wait; if r0; stop; end; wait"))
  expect analysis.wait_causes(5).map(cause => (cause.at, cause.reason))
    == [(3, :some_stop), (2, :splits), (0, :per_pixel)]
  expect analysis.wait_causes(each(-1, 1, 4, 6)).is_empty()
}

test "every wait that part of a group reaches is flagged, with a true chain" {
  for seed in 1..6000 by 2 {
    trial = random_trial(seed)
    analysis = analyze(trial.shader)
    for at in observe(trial).split_waits {
      expect (seed, analysis.split_waits().has(at)) == (seed, true)
    }

    for at in analysis.split_waits() { expect_true_chain(analysis, analysis.wait_causes(at)) }
  }
}
