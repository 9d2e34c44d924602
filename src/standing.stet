// Where an observed value stands among the sampled ones, and the p-values that follow from that.
// A ranking and an item of a scan both get theirs from here.

import ./side { Side }

// How many samples are on each side of the observed value.
internal data Standing { below: Size, tied: Size, above: Size }

internal fn Standing.samples(self) -> Int { @below + @tied + @above }

// The observed table is one of the possible tables, so these three count it along with the samples.
internal fn Standing.tables(self) -> Int { @samples() + 1 }
internal fn Standing.tables_as_low(self) -> Int { @below + @tied + 1 }
internal fn Standing.tables_as_high(self) -> Int { @above + @tied + 1 }

internal fn Standing.share_of(self, tables: Int) -> F64 { F64(tables) / F64(@tables()) }

internal fn Standing.p_value(self, side: Side) -> F64 {
  match side {
    :low => @p_low()
    :high => @p_high()
    :two_sided => min(1.0, 2.0 * min(@p_low(), @p_high()))
  }
}

fn Standing.p_low(self) -> F64 { @share_of(@tables_as_low()) }
fn Standing.p_high(self) -> F64 { @share_of(@tables_as_high()) }
