// Measures the memory that a large table takes. That varies a little with the machine, so it's run
// by hand, with `stet build slow/memory.stet -o tmp/memory && tmp/memory`.

import scopesets { Identifier, MarkSource, NameTable }
import unix

// Each binding has a mark of its own, which its aliases share.
fn a_million_bindings(aliases_each: Size, max_megabytes: Size) {
  start = Clock.monotonic()
  var marks = MarkSource.new(), names = NameTable<Int>.new()
  for value in 0..1_000_000 {
    original = Identifier("x").add(marks.fresh())
    names.bind(original, value)
    for at in 0..aliases_each {
      names.alias(Identifier { ..original, name: "y{at}" }, original)
    }
  }

  :ok(_, _, peak_bytes) = Process.resource_usage() else panic("memory can't be measured here")
  megabytes = peak_bytes / 1_000_000
  Console.print("{names.size()} bindings: {megabytes} MB, {(Clock.monotonic() - start).ms()} ms")
  if megabytes > max_megabytes { panic("too much memory") }
}

// Each limit is a little over what its case took before bindings could be removed. Only the peak
// can be measured, so the smallest case is first.
fn main() {
  a_million_bindings(aliases_each: 0, max_megabytes: 250)
  a_million_bindings(aliases_each: 1, max_megabytes: 550)
  a_million_bindings(aliases_each: 2, max_megabytes: 850)
}
