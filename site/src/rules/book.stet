// The watch book has an entry for each watch that was finished.
import json { Json }
import ./lie { Fault }
import ./plan { Level, hardest_level, lie_size }
import ./verdict { largest_escaped }
import ./watch { Watch }

pub const results_shown = 10

pub data Entry { fault: Fault, seed: Int, result: Int?, largest_escaped: Int?, finished_at: Moment }
pub Entry is Json

pub fn Entry.new(watch: Watch, finished_at: Moment) -> Entry {
  claim (result.fault, result.seed, result.result) == (watch.fault, watch.seed, watch.result())
  claim result.largest_escaped == largest_escaped(watch.verdicts, watch.fault)

  Entry {
    fault: watch.fault,
    seed: watch.seed,
    result: watch.result(),
    largest_escaped: largest_escaped(watch.verdicts, watch.fault),
    finished_at,
  }
}

// A watch has the same key in any tab, so the book has just one place for it.
pub fn Entry.key(self) -> Text { "{@fault.name}-{@seed}" }

// A watch goes in after all of the others, even if the clock has been put back.
pub fn time_of_next(entries: [Entry], now: Moment) -> Moment {
  latest = entries.map(entry => entry.finished_at).max() else return now
  max(now, latest + 1ms)
}

// What the book says of one kind of lie. `latest` has results, and ends with the newest.
pub data Standing { count: Size, best: Int?, largest_escaped: Int?, latest: List<Int?> }

pub fn Standing.new(entries: [Entry], fault: Fault) -> Standing {
  claim result.count == entries.count(entry => entry.fault == fault)
  claim result.latest.size == min(result.count, 10)

  // The best result and the largest escape are those of all the watches, however old.
  claim every entry in entries {
    if entry.fault == fault and entry.result is some(size) {
      result.best is some(best) and best <= size
    }
  }

  claim if result.best is some(best) {
    any entry in entries { entry.fault == fault and entry.result == best }
  }

  claim every entry in entries {
    if entry.fault == fault and entry.largest_escaped is some(size) {
      result.largest_escaped is some(largest) and largest >= size
    }
  }

  claim if result.largest_escaped is some(largest) {
    any entry in entries { entry.fault == fault and entry.largest_escaped == largest }
  }

  own = entries.filter(entry => entry.fault == fault)

  // The seed settles a tie, so that every tab has the same order.
  in_order = own.sorted_by(entry => (entry.finished_at, entry.seed))
  Standing {
    count: own.size,
    best: own.filter_map(entry => entry.result).min(),
    largest_escaped: own.filter_map(entry => entry.largest_escaped).max(),
    latest: in_order[max(own.size - results_shown, 0)..].map(entry => entry.result),
  }
}

// The level at which a new watch of this kind starts.
pub fn Standing.start(self, fault: Fault) -> Level {
  // It's two levels bolder than the latest result, stopping at the boldest.
  claim match @latest.last() {
    some(some(size)) => every level in 0..=8 {
      if size == lie_size(fault, level) { result == max(level - 2, 0) }
    }
    else => result == 0
  }

  some(some(latest)) = @latest.last() else return 0
  max(level_of(fault, latest) - 2, 0)
}

// The boldest level whose lies are no larger than this, or else the subtlest.
pub fn level_of(fault: Fault, size: Int) -> Level {
  for level in 0..hardest_level {
    if lie_size(fault, level) <= size { return level }
  }

  hardest_level
}
