// A number from 0 to 1 that looks random, but is the same every time that a picture is drawn.
pub fn scatter(seed: Int, index: Int) -> F64 {
  ((F64(seed) * 12.9898 + F64(index) * 78.233).sin_full_range() * 43758.5453).floor_mod(1.0)
}
