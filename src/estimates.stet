// Gives categories the sizes that they're ranked by. A category's amount adds up its products'
// rounded ones, so it may miss by a few trillionths a zero or a tie that the formulas give exactly.
import ./money { Exact }

// The size that the formulas give is no further than `error` from `size`.
pub data Estimate { size: Exact, error: Size } where size >= 0

fn Estimate.least(self) -> Exact { @size - @error }
fn Estimate.most(self) -> Exact { @size + @error }

// Sizes within a hundredth of a cent may count as equal, so each may move by half of that.
const most_moved = money.exact_per_cent / 200

// The same limit, for claims: a settled size is within half a hundredth of a cent of its own.
pub spec fn is_close(settled: Int, own: Int) -> Bool {
  200 * max(settled - own, own - settled) <= money.exact_per_cent
}

// Returns a size for each estimate. It's zero if the formulas' may be, and otherwise the same for
// any whose sizes may be equal by the formulas.
pub fn settle(all_estimates: [Estimate]) -> List<Exact> {
  claim result.size == all_estimates.size
  claim every index, estimate in all_estimates {
    result[index] >= 0 and is_close(result[index], estimate.size)
  }

  // It would take millions of products for a proposal to be too far off.
  proposed = propose(all_estimates)
  List.filled_by(all_estimates.size, index => {
    own = all_estimates[index].size
    if (proposed[index] - own).abs() <= most_moved { proposed[index] } else { own }
  })
}

// Each run of overlapping ranges takes the size of its first. Rounding the sizes wouldn't do, since
// two that are equal by the formulas could fall on either side of a boundary.
fn propose(all_estimates: [Estimate]) -> List<Exact> {
  claim result.size == all_estimates.size and every size in result { size >= 0 }

  var order = List.filled_by(all_estimates.size, index => index)
  order.retain(index => all_estimates[index].least() > 0)
  order.sort_by(index => all_estimates[index].least())

  var sizes = List.filled(all_estimates.size, i128(0)), run_size: Exact = 0, run_end: Exact = 0
  for index in order {
    estimate = all_estimates[index]
    if estimate.least() > run_end { run_size = estimate.size }
    run_end = max(run_end, estimate.most())
    sizes[index] = run_size
  }

  sizes
}
