// Histograms of how far cells have drifted.

// A cell's reading, less the level that was written.
pub type Drift = Int where -255 <= it <= 255

// How many cells drifted by each amount. Those that stayed put are counted under 0.
pub type Drifts = Map<Drift, u64>

pub type CountOverflow { pub drift: Drift }

CountOverflow is Shown {
  fn text(self) -> Text { "the count for a drift of {@drift} doesn't fit in 64 bits" }
}

pub fn add_count(edit drifts: Drifts, drift: Drift, more: Size) fails CountOverflow {
  if more == 0 { return }
  edit count = drifts.get_or_insert(drift, 0)
  count = count.checked_add(u64(more)) else fail CountOverflow { drift }
}
