// Draws random tables that keep every row and column total, and reports where an observed table
// falls among them.

pub module

import ./src/totals

pub type Totals = totals.Totals
pub type TotalsError = totals.TotalsError
