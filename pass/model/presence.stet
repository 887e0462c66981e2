// Where each pixel of a group is, and what the analysis has to have marked when they differ.

import ../dependences { Absences }
import ../spread { Spread }

// This is seen from the innermost loop, so a pixel that's parked anywhere outside it is just
// `outside_loop`. It's also seen from the arm that's running: a pixel that stopped in the other arm
// is `in_other_arm` until the two meet.
pub type Presence = active | in_other_arm | skipping | left_loop | outside_loop | stopped

// `last_run` says which run of a block the pixel was last active in. Pixels that have the same one
// left the same block at the same time.
pub data Pixel { presence: Presence, last_run: Int }

// Whether the marks account for every way in which the pixels have come apart. `is_uneven` is the
// mark for whether they leave the innermost loop at different times.
pub spec fn are_accounted_for(
  pixels: [Pixel],
  marks: Spread,
  absent: Absences,
  is_uneven: Bool,
) -> Bool {
  (not is_uneven or marks.has(absent.outside_loop)) and every one in pixels {
    every other in pixels { is_accounted_for(one, other, marks, absent, is_uneven) }
  }
}

pub spec fn is_accounted_for(
  one: Pixel,
  other: Pixel,
  marks: Spread,
  absent: Absences,
  is_uneven: Bool,
) -> Bool {
  is_in_round = one.presence is :active | :in_other_arm
  is_in_loop = is_in_round or one.presence is :skipping
  left_apart = one.presence == other.presence and one.last_run != other.last_run
  match other.presence {
    :active => true
    :in_other_arm => if one.presence is :active { marks.has(absent.in_other_arm) }
    :skipping => if is_in_round or left_apart { marks.has(absent.skipping) }
    :left_loop => if is_in_loop or left_apart { is_uneven }
    :outside_loop => if is_in_loop { marks.has(absent.outside_loop) }
    :stopped => if one.presence is not :stopped { marks.has(absent.stopped) }
  }
}

// Whether the active pixels all come from the same run of the same block.
pub spec fn arrive_together(pixels: [Pixel]) -> Bool {
  every one in pixels {
    every other in pixels {
      if one.presence is :active and other.presence is :active { one.last_run == other.last_run }
    }
  }
}

// Returns the pixels with each of one presence changed to another.
pub fn moved(pixels: [Pixel], from: Presence, to: Presence) -> List<Pixel> {
  claim result.size == pixels.size
  claim every i in 0..pixels.size {
    result[i]
      == if pixels[i].presence == from { Pixel { ..pixels[i], presence: to } } else { pixels[i] }
  }

  pixels.map(pixel => if pixel.presence == from { Pixel { ..pixel, presence: to } } else { pixel })
}
