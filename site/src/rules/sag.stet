// How far the water on one wing rolls the plane.

// A wet wing sags by this much for each drop more than the other has, up to a limit.
const sag_per_drop = 0.007
pub const greatest_sag = 0.28

// By this many drops the sag is within a ten-thousandth of its limit.
const soaked = 200

// The prover can't follow tanh, but it can read a list that the build has worked out.
const sags: List<F64> = List.filled_by(
  soaked + 1,
  drops => greatest_sag * (F64(drops) * sag_per_drop / greatest_sag).tanh(),
)

// `excess` is how many more drops are on the right wing than on the left.
pub fn sag_for(excess: Int) -> F64 {
  claim if excess > 0 { 0.005 <= result <= 0.3 }
  claim if excess < 0 { -0.3 <= result <= -0.005 }
  claim if excess == 0 { result == 0.0 }

  sag = sags[min(excess.abs(), soaked)]
  if excess < 0 { -sag } else { sag }
}

// Another drop never lifts the wing that it lands on.
pub proof fn each_drop_weighs(excess: Int) {
  require excess.abs() <= 1_000_000
  claim sag_for(excess + 1) >= sag_for(excess)
  claim if excess.abs() < 200 { sag_for(excess + 1) > sag_for(excess) }
}

expect sag_for(1).is_near(0.007, 0.00001) and sag_for(-40).is_near(-0.2132, 0.0001)
expect sag_for(5000).is_near(0.28, 0.0001)
