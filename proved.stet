// Generic code is proved for the types and closures that the package gives it, so this module calls
// it with some whose answers can be anything. It has no "pub module" line, so the package's users
// can't import it.
//
// Each part in claims/ states the rules of one subject, from a caller's own lists to the result.
// The exceptions are market.stet, which defines the terms of the two on prices, and steps.stet,
// which only helps the prover.

import ./complete {
  Completed, Cross, Lifetime, Needs, PartlyCompleted, Side, Timeline, TooManyRows, are_neighbours,
  cross, fill_from_neighbours, fill_gaps, is_expected, is_listed_before, is_nearest,
  is_only_off_timeline, listed, observed, reaches, timeline,
}

part claims/sales, claims/takings, claims/pairs
part claims/market, claims/neighbour_prices, claims/price_lists
part claims/steps
