// Temperatures are whole numbers, so that no rounding error can creep above the vents' heat.
must not panic

pub const vent_warmth = 100_000
const coldest_degrees = 34.0
const vent_degrees = 44.0

// This runs from the spring with no heat in it, at 0, to the water in a vent.
pub type Warmth = Int where 0 <= it <= vent_warmth

const whole = 4096

// How much of one water goes into a blend with another.
pub type Share = Int where 0 <= it <= whole

pub fn share(fraction: F64) -> Share { (fraction * F64(whole)).to_int_clamped(0, whole) }

// Every change to the water is made by this function.
pub fn blend(base: Warmth, added: Warmth, portion: Share) -> Warmth {
  claim min(base, added) <= result <= max(base, added)
  claim if portion == 0 { result == base }
  claim if portion == whole { result == added }

  (base * (whole - portion) + added * portion) / whole
}

pub fn degrees(warmth: Warmth) -> F64 {
  coldest_degrees + (vent_degrees - coldest_degrees) * F64(warmth) / F64(vent_warmth)
}

expect blend(1000, 5000, share(0.25)) == 2000
expect degrees(0) == 34.0 and degrees(25_000) == 36.5 and degrees(vent_warmth) == 44.0
