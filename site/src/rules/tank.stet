// How helium is measured out. A balloon's is in grams of lift, but the tank's is counted in whole
// tenths of a gram, so that no rounding can add to it.

const tenths_per_gram = 10.0

pub const tenths_per_balloon = 10
pub const tenths_per_puff = 5
pub const puff_grams: F64 = grams_in(tenths_per_puff)

// The tenths that a full tank holds, in a room with this many balloons.
pub fn full_tank(balloon_count: Int) -> Int { tenths_per_balloon * balloon_count }

pub fn grams_in(tenths: Int) -> F64 { F64(tenths) / tenths_per_gram }

// Rounds down a puff, or a part of one.
pub fn whole_tenths(grams: F64) -> Int {
  claim 0 <= result <= 5
  claim if 0.0 <= grams <= 0.55 { -1e-12 <= grams - F64(result) / 10.0 <= 0.1 + 1e-12 }

  (grams * tenths_per_gram).floor().to_int_clamped(0, tenths_per_puff)
}
