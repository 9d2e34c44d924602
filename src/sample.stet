// A random table, with the way that it was made.

// With this many samples, a one-sided p-value is a multiple of 0.0001.
internal const default_samples = 9999

// Samples from one chain resemble their neighbors, so they carry less information than as many
// independent ones would.
pub type Origin =
  | independent
  | chain(Int)  // This is the number of trades since the sample before, or since the chain began.

Origin is Shown {
  fn text(self) -> Text {
    match self {
      :independent => "drawn independently"
      :chain(trades) => "from a chain, {trades.with_noun("trade", "trades")} apart"
    }
  }
}

pub type Sample<Table: Owned> { pub readonly table: Table, pub readonly origin: Origin }

internal fn Sample.new(take table: Table, origin: Origin) -> Sample<Table> {
  Sample { table, origin }
}
