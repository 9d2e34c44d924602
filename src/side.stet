// Which way a p-value looks from the observed value.

pub type Side = low | high | two_sided

internal table side_text(side: Side) -> Str {
  :low       => "low"
  :high      => "high"
  :two_sided => "two-sided"
}
