// Counts the rounds that a point takes to escape. The inputs are the pixel's column and row.
r0 = input 0
r1 = input 1
r2 = uniform 0        // the left edge
r3 = uniform 1        // the top edge
r4 = uniform 2        // the width of the view
r5 = uniform 3        // the number of columns
r6 = uniform 4        // the most rounds

r5 = to_float r5
r4 = fdiv r4, r5      // a pixel's width
r5 = fmul r4, 2.0     // and its height
r0 = to_float r0
r0 = fmul r0, r4
r0 = fadd r0, r2
r1 = to_float r1
r1 = fmul r1, r5
r1 = fadd r1, r3

r7 = move 0           // the count
r8 = move 0           // the real part
r9 = move 0           // the imaginary part
loop
  r10 = eq r7, r6
  if r10
    break
  end
  r10 = fmul r8, r8
  r11 = fmul r9, r9
  r12 = fadd r10, r11
  r12 = flt 4.0, r12
  if r12
    break
  end
  r9 = fmul r8, r9
  r9 = fadd r9, r9
  r9 = fadd r9, r1
  r8 = fsub r10, r11
  r8 = fadd r8, r0
  r7 = add r7, 1
end

r7 = mul r7, 9        // one of ten shades
r7 = div r7, r6
output r7
