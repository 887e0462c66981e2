// The terms that `delay` and `remake` share, since both move a step to where its value is read.

must not panic

// When a value's step runs. Unless that's at each use, the value is then held.
pub type Timing = in_place | at_first_use | at_each_use

// A step that runs later keeps its operands for longer. The room that they take is counted in
// shares of a register, so that an operand's can be split among its readers.
pub const whole_register = 1 << 16

pub type Room = u32 where it <= whole_register
