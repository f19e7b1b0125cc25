// Gives categories the sizes that they're ranked by. A category's amount adds up its products'
// rounded ones, so it may be a few trillionths from a zero that the formulas give exactly.
import ./money { Exact }

// The size that the formulas give is no further than `error` from `size`.
pub data Estimate { size: Exact, error: Size } where size >= 0

// Sizes within a hundredth of a cent may count as equal, so each may move by half of that.
const most_moved = money.exact_per_cent / 200

// Returns a size for each estimate, which is zero if the formulas' may be.
pub fn settle(all_estimates: [Estimate]) -> List<Exact> {
  claim result.size == all_estimates.size
  claim every index, estimate in all_estimates {
    result[index] >= 0 and 200 * (result[index] - estimate.size).abs() <= money.exact_per_cent
  }

  all_estimates.map(estimate => {
    if estimate.size <= estimate.error and estimate.size <= most_moved { 0 } else { estimate.size }
  })
}
