// Why a swap loses no icing: each brace is either left on the house or put back in the bag.
import ../frame { Bar }
import ../house { House }
import ../piping { crosses_nothing, icing_in, refund, uncrossed }

pub proof fn a_swap_splits_the_icing(house: House, piped: [Bar], brace: Bar) {
  require brace.to < house.joints.size
  require every other in piped { other.to < house.joints.size }

  spec kept = uncrossed(house, piped, brace)
  claim if crosses_nothing(house, piped, brace) { kept == piped }
  claim icing_in(house, kept) + refund(house, piped, brace) == icing_in(house, piped)

  decreases piped.size

  if piped.size > 0 {
    a_swap_splits_the_icing(house, piped[..piped.size - 1], brace)
  }
}
