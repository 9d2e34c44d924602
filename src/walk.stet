// The serial test of Besag and Clifford (1989), by which a ranking and a scan both take the samples
// of a yes-or-no table.
//
// The observed table takes a random place in a chain, which then runs both ways from there. If that
// table is just a random one, every place is then alike, so the p-values are valid however slowly
// the chain mixes.

import random { Rng }
import ./chain { Chain, Spacing }
import ./yes_no { YesNoTable }

// The `start` stands at the observed table. A warm-up would set that table apart from the samples.
internal type TwoWayWalk { internal readonly start: Chain }
  claim @start.warm_up_left == 0

internal fn TwoWayWalk.new(observed: YesNoTable, spacing: Spacing?) -> TwoWayWalk {
  TwoWayWalk { start: Chain.new(observed, spacing, warm_up: 0) }
}

// Visits the samples that come before the observed table, and then those after it, each from the
// nearest to the furthest. Returns how many came before.
internal fn TwoWayWalk.each_sample<E>(
  self,
  samples: Size,
  edit rng: Rng,
  visit: fn(YesNoTable) fails E,
) -> Size fails E {
  claim if succeeds { YesNoTable.trade.calls.size == samples * @start.spacing } except [visit]

  // Trades are reversible, so the run backward is made just as the run forward is.
  earlier = rng.below(samples + 1)
  @start.each_sample(earlier, edit rng, visit)
  @start.each_sample(samples - earlier, edit rng, visit)
  earlier
}
