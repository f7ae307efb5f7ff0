// The ten figures that describe a run or a file, and how they change between runs.
import ./totals { Totals }

// They're in the order that they're shown.
pub table Figure | label: Str {
  hit_rate       | "Hit rate"
  faults         | "Faults"
  credited       | "Credited"
  uncredited     | "Uncredited"
  use_rate       | "Use rate"
  prefetched     | "Prefetched pages"
  used           | "Used pages"
  wasted         | "Wasted pages"
  windows        | "Windows"
  unused_windows | "Unused windows"
}

pub type Amount = count(Int) | rate(F64?)

pub fn Figure.amount(self, totals: Totals) -> Amount {
  claim is_amount_of(self, result)

  match self {
    :hit_rate => :rate(totals.hit_rate())
    :faults => :count(totals.faults())
    :credited => :count(totals.credited)
    :uncredited => :count(totals.uncredited)
    :use_rate => :rate(totals.use_rate())
    :prefetched => :count(totals.prefetched())
    :used => :count(totals.used)
    :wasted => :count(totals.wasted)
    :windows => :count(totals.windows)
    :unused_windows => :count(totals.unused_windows)
  }
}

pub spec fn is_amount_of(figure: Figure, amount: Amount) -> Bool {
  if figure is not (:hit_rate | :use_rate) { return amount is :count(_) }
  amount is :rate(none) or (amount is :rate(some(rate)) and 0.0 <= rate <= 1.0)
}

// It's "n/a" if either rate is.
pub fn change(from: Amount, to: Amount) -> Amount {
  match (from, to) {
    (:count(before), :count(after)) => :count(after - before)
    (:rate(some(before)), :rate(some(after))) => :rate(after - before)
    else => :rate(none)
  }
}

pub fn Amount.shown(self) -> Text {
  match self {
    :count(count) => count.with_commas()
    :rate(rate) => percent(rate)
  }
}

fn percent(rate: F64?) -> Text { "{(100.0 * (rate else return "n/a")).to_fixed(2)}%" }

// A rate's change is in percentage points. It's none for "n/a".
pub fn Amount.shown_as_change(self) -> Text? {
  match self {
    :count(count) => "{sign(count < 0)}{count.abs().with_commas()}"
    :rate(some(rate)) => "{sign(rate < 0.0)}{(100.0 * rate).abs().to_fixed(2)} points"
    :rate(none) => none
  }
}

fn sign(is_negative: Bool) -> Str {
  if is_negative { "−" } else { "+" }
}
