// A user's program, which claims that net areas never panic. slow/release_caller.sh releases it.

import gammacounts { Counts, Region, Span }

fn main() {
  run = gammacounts.pack([2, 3, 2, 10, 40, 12, 3, 1, 2, 2])
  Console.print("{net_areas(run, Region(3, 7), Span(0, 1))}")
}

pub fn net_areas(run: Counts, region: Region, span: Span) -> List<i128> {
  claim never panics

  run.net_areas(region, span)
}
