// A tab's watches: at most one of each kind, and which of them is in view.
import json { Json }
import ./book { Entry }
import ./course { Course, extends }
import ./lie { Fault }
import ./plan { Level }
import ./puzzle { Puzzle }
import ./verdict { Verdict }
import ./watch { Watch }

pub type Rota {
  watches: Map<Fault, Watch> = Map(),

  // This is none while the player is with the caravan.
  chosen: Fault? = none,

  // An entry waits here until the book has saved it, so that a reload can't lose it.
  pub readonly unfiled: List<Entry> = [],
}
  claim every fault, watch in @watches { watch.fault == fault }

  // No move drops a watch that's under way, swaps it for another or takes back one of its verdicts.
  claim every method {
    every fault, before in old @watches {
      if before.phase() != :finished {
        @watches.get(fault) is some(now)
          and (now.seed, now.start) == (before.seed, before.start)
          and extends(now.verdicts, before.verdicts)
      }
    }
  }

  // Only a verdict makes an entry.
  claim every method except [judge, clear_unfiled] { @unfiled == old @unfiled }

pub Rota is Json

pub fn Rota.new() -> Rota { Rota {} }

pub fn Rota.in_view(self) -> Watch? { @watches.get(try @chosen) }

// A watch is kept until its last review is over, so that leaving doesn't lose its list of camps.
pub fn Rota.under_way(self, fault: Fault) -> Watch? {
  watch = try @watches.get(fault)
  if watch.phase() == :finished { none } else { watch }
}

// Returns to this kind's watch, or else begins one from this seed and level.
pub fn Rota.choose(edit self, fault: Fault, seed: Int, start: Level) {
  claim @in_view() == some(old @under_way(fault) else Watch(fault, seed, start))
  claim every other: Fault {
    if other != fault { @watches.get(other) == old @watches.get(other) }
  }

  if @under_way(fault) is none { @watches[fault] = Watch(fault, seed, start) }
  @chosen = fault
}

pub fn Rota.leave(edit self) {
  claim identical(self, Rota { ..old self, chosen: none })

  @chosen = none
}

pub fn Rota.judge(edit self, puzzle: Puzzle, accused: Size?, finished_at: Moment) {
  claim @chosen == old @chosen
  claim every other: Fault {
    if @chosen != other { @watches.get(other) == old @watches.get(other) }
  }

  // The watch in view takes the verdict if it's hunting at that camp, and otherwise stays as it is.
  claim if old @in_view() is some(before) {
    if before.phase() == :hunting and before.plan() == puzzle.plan {
      @in_view()?.verdicts == before.verdicts + [Verdict(puzzle.scene, accused)]
    } else {
      @in_view() == before
    }
  }

  // The verdict that ends a watch makes one entry, with that watch's result. No other makes any.
  claim if old @in_view() is some(before) and @in_view() is some(after) {
    @unfiled
      == if after.is_over() and not before.is_over() {
        old @unfiled + [Entry(after, finished_at)]
      } else {
        old @unfiled
      }
  } else {
    @unfiled == old @unfiled
  }

  fault = @chosen else return
  if edit @watches.get(fault) is some(watch) and not watch.is_over() {
    watch.judge(puzzle, accused)
    if watch.is_over() { @unfiled.push(Entry(watch, finished_at)) }
  }
}

pub fn Rota.travel_on(edit self) {
  claim @chosen == old @chosen
  claim every other: Fault {
    if @chosen != other { @watches.get(other) == old @watches.get(other) }
  }

  fault = @chosen else return
  if edit @watches.get(fault) is some(watch) { watch.travel_on() }
}

pub fn Rota.clear_unfiled(edit self) {
  claim identical(@watches, old @watches) and @chosen == old @chosen and @unfiled.is_empty()

  @unfiled.clear()
}
