test "a table refuses a number that doesn't fit, or that it uses for none" {
  expect table_number(0) == 0 and table_number(0xffff_fffe) == 0xffff_fffe
  expect table_number(each(0xffff_ffff, 1 << 32)) fails TooLarge {}
  expect "{TooLarge {}}" == "the shader has more parts than the pass can number in 32 bits"
}
