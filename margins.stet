// Draws random tables that keep every row and column total, and reports where an observed table
// falls among them, or which of its pairs or cells stand out.

pub module

import ./src/cells
import ./src/chain
import ./src/counts
import ./src/item
import ./src/positions
import ./src/ranking
import ./src/sample
import ./src/scan
import ./src/shortfall
import ./src/side
import ./src/summary
import ./src/ties
import ./src/totals
import ./src/yes_no

pub type Totals = totals.Totals
pub type TotalsError = totals.TotalsError
pub type Shortfall = shortfall.Shortfall

pub type CountTable = counts.CountTable
pub type YesNoTable = yes_no.YesNoTable
pub type TableError = cells.TableError

pub type Chain = chain.Chain
pub type Spacing = chain.Spacing
pub type Sample<Table: Owned> = sample.Sample<Table>
pub type Origin = sample.Origin

pub type Ranking = ranking.Ranking
pub type Tolerance = ties.Tolerance
pub type NotANumber = ranking.NotANumber

pub type Scan = scan.Scan
pub type Item = item.Item
pub type Side = side.Side
pub type Level = scan.Level
pub type Position = positions.Position
pub type ItemError = positions.ItemError
pub type ItemProblem = positions.ItemProblem

pub type Places = summary.Places
