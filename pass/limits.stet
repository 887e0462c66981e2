// The limits on the pass, and the ways in which it can give up on a shader that's valid.

must not panic

// How many registers of each kind bytecode can name.
pub const max_registers = 1 << 16

// How many shared registers an optimized shader may name.
pub type SharedBudget = Int where 0 <= it <= max_registers

// A limit on the live values of all the blocks added up. The pass's time and memory grow with that
// sum, which a megabyte of bytecode can take into the billions.
pub type LiveLimit = Size

// A shader that just fits this can take about 2.3 GB, or 3 GB if it's over its budget. The worst
// that's known carries every live value out of a loop at every block, as deeply nested loops that
// run once do.
pub const default_max_live: LiveLimit = 1 << 24

pub data TooManyLiveValues { max_live: LiveLimit }

TooManyLiveValues is Shown {
  fn text(self) -> Text {
    "the values that are live across the shader's branches go past max_live, which is {@max_live}"
  }
}

pub data TooLarge {}

TooLarge is Shown {
  fn text(self) -> Text {
    "the shader has more parts than the pass can number in 32 bits"
  }
}

// Returns a count or a position as the tables hold it. They use the largest u32 to mean "none".
pub inline fn table_number(count: Int) -> u32 fails TooLarge {
  claim fails == not (0 <= count < u32.max_value())
  claim if succeeds { result == count }

  if not 0 <= count < u32.max_value() { fail TooLarge {} }
  u32(count)
}

// The pass checks a few things about its own work that aren't proved. No shader should cause this,
// but if one does, the renderer gets a failure and not a crash or a wrong shader.
pub data PassBug { what: Text }

PassBug is Shown {
  fn text(self) -> Text { "there's a bug in the pass: {@what}" }
}
