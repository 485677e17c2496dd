// Times, as the analysis counts them.

// Milliseconds since 1970, in a range that holds every Moment.
pub type Millis = Int where -(1 << 50) <= it <= 1 << 50

// The tick of a machine's clock. Two timestamps that are less than a tick apart can't be ordered.
pub type ResolutionMs = Int where 1 <= it <= 60_000

// A machine takes this long to halt, so the end of a run isn't normal production.
pub type HaltMs = Int where 1_000 <= it <= 120_000

// It includes `from` and excludes `to`, so that periods laid end to end share no time.
pub data Period { from: Millis, to: Millis } where from <= to

pub fn Period.has(self, at: Int) -> Bool { @from <= at < @to }

pub spec fn Period.times(self) -> [Int] { range_list(@from, @to) }

// How much of the time from `start` up to `end` lies in this period. With no end, it goes on.
pub fn Period.overlap_ms(self, start: Millis, end: Millis?) -> Size {
  max(min(end else @to, @to) - max(start, @from), 0)
}

// Cutting a period in two neither loses time nor counts any twice.
pub proof fn overlaps_add_up(whole: Period, cut: Millis, start: Millis, end: Millis?) {
  require whole.from <= cut <= whole.to
  claim whole.overlap_ms(start, end)
    == Period { from: whole.from, to: cut }.overlap_ms(start, end)
      + Period { from: cut, to: whole.to }.overlap_ms(start, end)
}

expect Period { from: 10, to: 20 }.overlap_ms(5, 12) == 2
expect Period { from: 10, to: 20 }.overlap_ms(15, none) == 5
expect Period { from: 10, to: 20 }.overlap_ms(25, 30) == 0
