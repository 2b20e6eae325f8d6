// Sharing out whole cents by the largest remainder. std's split_by_weights does the same, but its
// claims don't say which share gets an odd cent.

// Weights are in hundredths of a percent, so remainders are in ten-thousandths of a cent.
const whole = 100_00

// An odd cent takes `whole` from a share's remainder, which leaves it negative.
spec fn are_served_in_order(remainders: [Int]) -> Bool {
  every i, served in remainders {
    every j, other in remainders {
      if served < 0 and other >= 0 {
        served + whole > other or (served + whole == other and i < j)
      }
    }
  }
}

// A balance is under two trillion, even from two columns, so `cents * weight` fits in an Int.
pub fn apportion(cents: Int, weights: [Int]) -> List<Int> {
  proved require cents >= 0
    and weights.all(weight => 0 < weight <= whole)
    and weights.sum() == whole
  claim result.size == weights.size and result.sum() == cents
  claim every i, weight in weights { -whole < cents * weight - result[i] * whole < whole }
  claim are_served_in_order(
    range_list(0, weights.size).map(i => cents * weights[i] - result[i] * whole)
  )

  var shares = List<Int>(), remainders = List<Int>()
  for done, weight in weights {
    invariant shares.size == done and remainders.size == done
    invariant shares.sum() * whole + remainders.sum() == cents * weights[..done].sum()
    invariant every i in 0..done {
      remainders[i] == cents * weights[i] - shares[i] * whole and 0 <= remainders[i] < whole
    }

    shares.push(cents * weight / whole)
    remainders.push(cents * weight % whole)
  }

  odd_cents = cents - shares.sum()
  for given in 0..odd_cents {
    invariant shares.sum() == cents - odd_cents + given
    invariant remainders.sum() == (odd_cents - given) * whole
    invariant every i, weight in weights {
      remainders[i] == cents * weight - shares[i] * whole and -whole < remainders[i] < whole
    }

    invariant are_served_in_order(remainders)

    next = first_largest(remainders)
    prove remainders[next] > 0
    shares[next] += 1
    remainders[next] -= whole
  }

  shares
}

fn first_largest(numbers: [Int]) -> Size {
  proved require not numbers.is_empty()
  claim result < numbers.size
  claim every i, number in numbers {
    number < numbers[result] or (number == numbers[result] and i >= result)
  }

  var best: Size = 0
  for i, number in numbers {
    if number > numbers[best] { best = i }
  }

  best
}
