// Analyzes a shader that draws the Mandelbrot set, lowers it, and draws with both versions. Then
// it fits the shader into smaller budgets of shared registers.

import lockstep { Analysis, Shader }

const source: Str = embed "mandelbrot.lks"
const columns = 64
const rows = 23
const shades = " .:-=+*#%@"

fn main() {
  original = lockstep.assemble(source)
  analysis = lockstep.analyze(original)
  print_marks(analysis)

  Console.print("\nWhy the output varies:")
  output = original.instructions.size - 1
  Console.print(analysis.explain(analysis.causes(:operand(output, 0))))

  lowered = lockstep.lower(analysis)
  Console.print("After the pass:\n{lockstep.listing(lowered)}")

  (before, after) = (draw(original), draw(lowered))
  Console.print(after.picture)
  Console.print("Same picture as before: {after.picture == before.picture}")
  Console.print(
    "Private registers: {original.registers().private} before, {lowered.registers().private} after"
  )
  Console.print(
    "Results worked out by pixels: {before.private_work} before, {after.private_work} after"
  )

  Console.print("\nWith a budget of shared registers:")
  for budget in reverse 0..=lowered.registers().shared {
    print_budget(
      analysis,
      lockstep.SharedBudget.of(budget) else panic("bytecode names them all"),
      before.picture,
    )
  }
}

fn print_budget(analysis: Analysis, budget: lockstep.SharedBudget, picture: Str) {
  fitted = lockstep.lower(analysis, budget)
  Console.print(
    "{"{budget}".pad_start(4)} shared, {fitted.registers().private} private, "
      + "{fitted.instructions.size} instructions, same picture: {draw(fitted).picture == picture}, "
      + "displaced: {lockstep.displaced(analysis, budget)}"
  )
}

fn print_marks(analysis: Analysis) {
  for at, line in lockstep.listing(analysis.shader).lines() {
    mark = analysis.sharing(:result(at)).map(sharing => sharing.name) else ""
    Console.print("{"{at}".pad_start(4)}  {line.pad_end(24)} {mark}".trim_end())
  }
}

data Drawing { picture: Text = "", private_work: Int = 0 }

// Runs each row of the picture as one group.
fn draw(shader: Shader) -> Drawing {
  uniforms = [F32(-2.2).bits(), F32(-1.1).bits(), F32(3.2).bits(), u32(columns), u32(27)]
  var drawing = Drawing {}
  for row in 0..rows {
    pixels = List.filled_by(columns, column => copy [u32(column), u32(row)][..])
    outcome = lockstep.run(shader, pixels, uniforms)
    for outputs in outcome.outputs { drawing.picture.push_char(Char(shades[outputs[0]])) }
    drawing.picture.add("\n")
    drawing.private_work += outcome.private_work
  }

  drawing
}
