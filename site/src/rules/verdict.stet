// How a dance compares with the best that the page found.

pub table Verdict | rings: Int | title: Str {
  modest          | 1          | "A modest shuffle"
  splendid        | 2          | "A splendid reel"
  perfect         | 3          | "A perfect match"
  unheard_of      | 3          | "One for the ballads"
}

pub const most_rings = 3

// The fewest steps that earn two rings, which is four fifths of the best.
pub fn splendid_from(best: Size) -> Int { (best * 4).ceil_div(5) }

pub fn judge(steps: Size, best: Size) -> Verdict {
  claim (result.rings == most_rings) == (steps >= best)
  claim (result.rings >= 2) == (steps * 5 >= best * 4)
  claim (result == :unheard_of) == (steps > best)

  if steps > best { return :unheard_of }
  if steps == best { return :perfect }
  if steps >= splendid_from(best) { :splendid } else { :modest }
}

pub proof fn a_longer_dance_never_earns_less(shorter: Size, longer: Size, best: Size) {
  claim if shorter <= longer { judge(shorter, best).rings <= judge(longer, best).rings }
}

expect [13, 14, 16, 17, 18].map(steps => judge(steps, 17))
  == [Verdict.modest, :splendid, :splendid, :perfect, :unheard_of]
