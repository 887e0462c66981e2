// Where each pixel of a group is, and what the analysis has to have marked when they differ.

import ../dependences { BlockFacts, Jumps }
import ../spread { Spread }

// This is seen from the innermost loop, so a pixel that's parked anywhere outside it is just
// `outside_loop`. It's also seen from the arm that's running: a pixel that stopped in the other arm
// is `in_other_arm` until the two meet.
pub type Presence = active | in_other_arm | skipping | left_loop | outside_loop | stopped

// `last_run` says which run of a block the pixel was last active in. Pixels that have the same one
// left the same block at the same time.
pub data Pixel { presence: Presence, last_run: Int }

// Whether the marks account for every way in which the pixels have come apart.
pub spec fn are_accounted_for(pixels: [Pixel], marks: Spread, facts: BlockFacts) -> Bool {
  every one in pixels {
    every other in pixels { is_accounted_for(one, other, marks, facts) }
  }
}

// A pixel in another arm isn't yet apart from one that has jumped, since it may be about to stop or
// to leave the loop. That's settled where the arms meet.
pub spec fn is_accounted_for(one: Pixel, other: Pixel, marks: Spread, facts: BlockFacts) -> Bool {
  (absent, landings) = (facts.absent, facts.landings)
  (is_active, is_skipping) = (one.presence is :active, one.presence is :skipping)
  is_in_loop = is_active or is_skipping or one.presence is :in_other_arm
  left_apart = one.presence == other.presence and one.last_run != other.last_run
  match other.presence {
    :active => true
    :in_other_arm => if is_active { marks.has(absent.in_other_arm) }
    :skipping => (not is_active or marks.has(absent.skipping))
      and if is_active or left_apart { marks.has(landings.apart_at_next) }
    :left_loop => (not is_active or marks.has(absent.left_loop))
      and (not is_skipping or marks.has(landings.left_at_next))
      and if is_active or is_skipping or left_apart { marks.has(landings.apart_after_loop) }
    :outside_loop => if is_in_loop { marks.has(absent.outside_loop) }
    :stopped => (not is_active or marks.has(absent.stopped))
      and (not is_skipping or marks.has(landings.stopped_at_next))
      and if one.presence is :left_loop { marks.has(landings.stopped_after_loop) }
  }
}

// Whether a pixel that was active at the start of an arm or a part can be here by these jumps.
pub spec fn is_allowed_by(jumps: Jumps, presence: Presence) -> Bool {
  match presence {
    :active => true
    :skipping => jumps.skip_round is not none
    :left_loop => jumps.leave_loop is not none
    :stopped => jumps.stop is not none
    :in_other_arm | :outside_loop => false
  }
}

// Whether the active pixels all come from the same run of the same block.
pub spec fn arrive_together(pixels: [Pixel]) -> Bool {
  every one in pixels {
    every other in pixels {
      if one.presence is :active and other.presence is :active { one.last_run == other.last_run }
    }
  }
}

// Returns the pixels with each of one presence changed to another.
pub fn moved(pixels: [Pixel], from: Presence, to: Presence) -> List<Pixel> {
  claim result.size == pixels.size
  claim every i in 0..pixels.size {
    result[i]
      == if pixels[i].presence == from { Pixel { ..pixels[i], presence: to } } else { pixels[i] }
  }

  pixels.map(pixel => if pixel.presence == from { Pixel { ..pixel, presence: to } } else { pixel })
}
