// Tells a shader's author why a value varies, or why a wait is flagged.

part of analysis

// The numbers are private registers.
pub type Reason =
  | per_pixel         // This instruction gives each pixel its own result. Every chain ends here.
  | computed          // This instruction has a varying operand.
  | inherited(u16)    // Paths meet after this instruction, and one brings a varying value.
  | merged(u16)       // Pixels meet after this instruction, from paths that left different values.
  | carried_out(u16)  // This ends a loop that writes the register, and that pixels leave unevenly.
  | splits            // This `if` has a varying condition.
  | some_continue     // Only some pixels may take this `continue`.
  | some_break        // Only some pixels may take this `break`.
  | some_stop         // Only some pixels may take this `stop`.

Reason is Shown {
  fn text(self) -> Text {
    match self {
      :per_pixel => "gives each pixel its own result"
      :computed => "has a varying operand"
      :inherited(register) => "r{register} already varies on a path that leads here"
      :merged(register) => "r{register} depends on which path a pixel took"
      :carried_out(register) =>
        "r{register} is carried out of a loop that pixels leave at different times"
      :splits => "splits the group"
      :some_continue | :some_break | :some_stop => "is taken by only some pixels"
    }
  }
}

// `at` is an instruction's position.
pub data Cause { at: Size, reason: Reason }

// Whether the causes are all in the shader, and the last is an instruction that really gives each
// pixel its own result.
pub spec fn Analysis.is_chain(self, causes: [Cause]) -> Bool {
  last = causes.last() else return false
  every cause in causes { cause.at < @shader.instructions.size }
    and last.reason is :per_pixel
    and @shader.instructions[last.at].op is :pixel | :input | :atomic_add
}

// Returns why a value varies. Each cause is due to the one after it. The list is empty unless the
// value is varying.
pub fn Analysis.causes(self, place: Place) -> List<Cause> {
  claim never panics
  claim if @sharing(place) == :varying { @is_chain(result) } else { result.is_empty() }

  @causes_of(@value_at(place) else return [])
}

// Returns the position of each `wait` that some pixels may reach without the rest of their group.
pub fn Analysis.split_waits(self) -> List<Size> {
  claim never panics
  claim every at: Size {
    result.has(at) == is_flagged(@dependences.spread, @dependences.waits, at)
  }

  @dependences.waits
    .filter(wait => @dependences.spread.varies(wait.is_split))
    .map(wait => Size(wait.at))
}

// Returns why the `wait` at this position is flagged. The list is empty unless it is.
pub fn Analysis.wait_causes(self, at: Int) -> List<Cause> {
  claim never panics
  claim result.is_empty() or @is_chain(result)

  waits = @dependences.waits[..]
  wait = waits.get(waits.partition_point(wait => wait.at < at)) else return []
  if wait.at == at { @causes_of(wait.is_split) } else { [] }
}

// Returns a line for each cause, with its instruction's position and text.
pub fn Analysis.explain(self, causes: [Cause]) -> Text {
  require causes.all(cause => cause.at < @shader.instructions.size)

  var text = ""
  for cause in causes {
    code = instruction_text(@shader.instructions[cause.at])
    text.add("{"{cause.at}".pad_start(4)}  {code.pad_end(24)} {cause.reason}\n")
  }

  text
}

fn Analysis.causes_of(self, node: Node) -> List<Cause> {
  proved require node < @dependences.spread.node_count() and node != @dependences.spread.root
  claim if @holds(node) { @is_chain(result) } else { result.is_empty() }

  chain = @dependences.spread.chain(node)
  var causes = List<Cause>()
  for i in 1..chain.size {
    invariant every cause in causes { cause.at < @shader.instructions.size }

    if @cause_at(chain[i - 1], chain[i]) is some(cause) { causes.push(cause) }
  }

  causes
}

// Describes a node that varies because of `due_to`, unless it only gathers other facts.
fn Analysis.cause_at(self, node: Node, due_to: Node) -> Cause? {
  proved require @dependences.spread.links.has(Link { cause: due_to, effect: node })
  claim if result is some(cause) { cause.at < @shader.instructions.size }
  claim if due_to == @dependences.spread.root { result is some(cause) and @is_chain([cause]) }

  value_count = @ssa.origins.size
  if node >= value_count {
    return match @dependences.facts[Int(node) - value_count] {
      :splits(at) => Cause { at, reason: :splits }
      :some_continue(at) => Cause { at, reason: :some_continue }
      :some_break(at) => Cause { at, reason: :some_break }
      :some_stop(at) => Cause { at, reason: :some_stop }
      :any_of | :pixels_differ => none
    }
  }

  is_due_to_value = due_to < value_count
  match @ssa.origins[node] {
    :result(at) => Cause { at, reason: if is_due_to_value { :computed } else { :per_pixel } }
    :merge(block, register) => {
      before = @flow.blocks[block - 1]
      reason: Reason = if is_due_to_value {
        :inherited(register)
      } else if before.exit is :end_loop {
        :carried_out(register)
      } else {
        :merged(register)
      }

      Cause { at: before.end, reason }
    }
    :literal(_) => panic("a literal never varies")
  }
}
