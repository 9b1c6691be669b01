// Whether a ribbon is so far off that it may be a slip. This goes by the needles, and never by the
// thread itself, or else a player could measure the thread by trying one ribbon after another.
import ./buffon
import ./cloth { Patch }
import ./estimate
import ./needle { Reading }
import ./round { Ribbon, ribbon_step }

pub type Misfit = too_short | too_long

pub fn Misfit.of(ribbon: Ribbon, readings: [Reading]) -> Misfit? {
  // The notebook gives its length to the nearest tenth of a meter.
  spec written = (buffon.total(readings) + 500) / 1000 * 1000
  spec is_all_known = every patch: Patch { buffon.needles_in(readings, patch) > 0 }
  claim (result == :too_short) == (2 * ribbon < written)
  claim (result == :too_long) == (2 * ribbon > 3 * written and is_all_known)

  // Nobody is questioned for copying the notebook, or on no evidence.
  claim if ribbon == written or readings.is_empty() { result is none }

  said = (estimate.length(readings) + ribbon_step / 2) / ribbon_step * ribbon_step
  if 2 * ribbon < said { return :too_short }

  // An unknown patch could hold any amount of thread.
  if 2 * ribbon > 3 * said and estimate.unknown_patches(readings).is_empty() { return :too_long }
  none
}
