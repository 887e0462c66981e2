// Makes the usual result, which is what the pass gives when it has all the shared registers that it
// wants.

must not panic

import ../processor/shader { Shader }
import ./allocate { allocate_private, allocate_shared }
import ./analysis { Analysis }
import ./delay { delay }
import ./draft { Draft }
import ./flow { Flow }
import ./limits { PassBug, TooLarge, TooManyLiveValues, max_registers }
import ./registers { Registers }
import ./write { write_shader }

// There's no `shader` if it takes more shared registers than bytecode can name.
// `private_as_written` is how many private registers it would take if nothing were put off.
pub data Usual {
  draft: Draft,
  shared: Registers,
  private_count: u32,
  private_as_written: u32,
  shader: Shader?,
}

pub fn Usual.is_delayed(self) -> Bool { @private_count < @private_as_written }

pub spec fn Usual.fits(self, flow: Flow) -> Bool {
  @draft.fits(flow) and @draft.banks.size <= @shared.value_count()
}

pub fn lower_as_usual(analysis: Analysis, may_delay: Bool = true) -> Usual
    fails PassBug | TooLarge | TooManyLiveValues {
  claim if succeeds { result.fits(analysis.flow) }

  claim if succeeds and result.shader is some(shader) {
    shader.registers().private <= analysis.shader.registers().private
  }

  flow = analysis.flow
  var draft = Draft.of(analysis)
  var private = allocate_private(draft.ssa, flow, draft.banks, analysis.max_live)
  private_as_written = private.count

  // Reading inputs again is more work for each pixel, so the new order has to save a register.
  if may_delay
      and delayed(draft, analysis) is some((later, thriftier))
      and thriftier.count < private.count {
    (draft, private) = (later, thriftier)
  }

  shared = allocate_shared(draft, flow)
  if private.count > max_registers { too_many_private() }
  shader = write_shader(draft.ssa, flow, private, shared)
  if shader is some(lowered) and lowered.registers().private > analysis.shader.registers().private {
    too_many_private()
  }

  Usual { draft, shared, private_count: private.count, private_as_written, shader }
}

fn too_many_private() -> never fails PassBug {
  fail PassBug { what: "it needs more private registers than the shader had" }
}

// Returns the order that puts calculations off, and its private registers, unless it keeps too much
// live.
fn delayed(draft: Draft, analysis: Analysis) -> (Draft, Registers)? fails PassBug | TooLarge {
  proved require draft.fits(analysis.flow)
  claim if succeeds and result is some((later, private)) {
    later.fits(analysis.flow) and private.serves(later.banks, :private)
  }

  var banks = copy draft.banks
  ssa = delay(draft.ssa, analysis.flow, edit banks)
  private = allocate_private(
    ssa, analysis.flow, banks, analysis.max_live,
  ) catch TooManyLiveValues(_) {
    return none
  }

  (Draft { ssa, banks, merge_starts: draft.merge_starts }, private)
}
