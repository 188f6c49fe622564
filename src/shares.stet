// Divides money so that no øre is lost or made up.

import ./building { Amount, Kroner, Rules }

// The three parts of a bill, or of an apartment's or a household's share of it.
pub data Parts { fixed: Amount, hot_water: Amount, heating: Amount }

// Says that `share` is less than an øre from `weight / whole` of `cost`.
pub spec fn is_proportion(share: Amount, cost: Amount, weight: Int, whole: Int) -> Bool {
  -whole < share.units * whole - cost.units * weight < whole
}

// The same for any whole number of øre or thousandths. Where there's nothing to divide, it's 0.
pub spec fn is_part(part: Int, amount: Int, weight: Int, whole: Int) -> Bool {
  if amount == 0 { part == 0 } else { -whole < part * whole - amount * weight < whole }
}

// Divides a cost in proportion to the weights. The øre that are left after rounding down go to
// those who lost most by it, and in a tie to the earlier.
pub fn divide(cost: Amount, weights: [Int]) -> List<Amount> {
  require weights.all(weight => weight >= 0), weights.any(weight => weight > 0)

  claim result.size == weights.size
  claim result.sum(share => share.units) == cost.units
  claim every i in 0..weights.size { is_proportion(result[i], cost, weights[i], weights.sum()) }

  shares = Kroner(cost).split_by_weights(weights) else never
  shares.map(share => Amount(share))
}

// Divides a number of øre or thousandths in the same way. If it's 0, the weights may all be 0.
pub fn divide_units(amount: Int, weights: [Int]) -> List<Int> {
  require weights.all(weight => weight >= 0)

  claim result.size == weights.size and result.sum() == amount
  claim every i in 0..weights.size { is_part(result[i], amount, weights[i], weights.sum()) }
  claim if amount == weights.sum() {
    every i in 0..weights.size { result[i] == weights[i] }
  }

  if amount == 0 { return List.filled(weights.size, 0) }
  divide(Amount.units(amount), weights).map(share => share.units)
}

// Divides the bill into its three parts, by the building's percentages.
pub fn parts_of(bill: Amount, rules: Rules) -> Parts {
  claim are_parts_of(result, bill, rules)

  fixed = rules.fixed_percent.units
  hot_water = rules.hot_water_percent.units
  costs = divide(bill, [fixed, hot_water, 100_00 - fixed - hot_water])
  Parts { fixed: costs[0], hot_water: costs[1], heating: costs[2] }
}

pub spec fn are_parts_of(parts: Parts, bill: Amount, rules: Rules) -> Bool {
  parts.fixed.units + parts.hot_water.units + parts.heating.units == bill.units
    and is_proportion(parts.fixed, bill, rules.fixed_percent.units, 100_00)
    and is_proportion(parts.hot_water, bill, rules.hot_water_percent.units, 100_00)
    and is_proportion(
      parts.heating,
      bill,
      100_00 - rules.fixed_percent.units - rules.hot_water_percent.units,
      100_00,
    )
}
