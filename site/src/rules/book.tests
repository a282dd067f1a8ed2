import ./watch { played, sizes }

const noon = Moment.from_ms(1_800_000_000_000)

// Plays a whole watch from where the book starts it, enters it, and returns the sizes of its lies.
fn keep_watch(edit book: List<Entry>, fault: Fault, moves: Str, now: Moment = noon) -> List<Int> {
  watch = played(Watch(fault, -book.size, Standing(book, fault).start(fault)), moves)
  expect watch.is_over()

  // The browser gives the entries in any order.
  book.insert(book.size / 2, Entry(watch, time_of_next(book, now)))
  sizes(watch)
}

fn first_lie(book: [Entry], fault: Fault) -> Int {
  lie_size(fault, Standing(book, fault).start(fault))
}

const blank = Standing { count: 0, best: none, largest_escaped: none, latest: [] }

test "a watch starts two levels bolder than the latest result of its own kind" {
  var book = List<Entry>()
  expect keep_watch(edit book, :direction, "CCCCECECE") == [34, 28, 23, 19, 15, 19, 15, 19, 15]
  expect Standing(book, :direction)
    == Standing { count: 1, best: 19, largest_escaped: 15, latest: [19] }
  expect Standing(book, :length) == blank and Standing(book, :outline) == blank
  expect first_lie(book, :length) == 60

  expect keep_watch(edit book, :direction, "CCCCEEE") == [28, 23, 19, 15, 12, 15, 19]
  expect Standing(book, :direction)
    == Standing { count: 2, best: 19, largest_escaped: 19, latest: [19, 23] }
  expect first_lie(book, :direction) == 34

  expect keep_watch(edit book, :length, "CCCCCCCCCECECC").size == 14
  expect first_lie(book, :length) == 35 and first_lie(book, :direction) == 34
}

test "each result leads to its own start, which stops at the boldest" {
  (fault, level) = (each(Fault.all), each(0..=8))
  standing = Standing { ..blank, latest: [none, lie_size(fault, level)] }
  expect standing.start(fault) == [0, 0, 0, 1, 2, 3, 4, 5, 6][level]
}

test "the best result and the largest escape outlast the ten that are shown" {
  var book = List<Entry>()
  expect keep_watch(edit book, :outline, "CCCCCCCCCC").size == 10
  expect Standing(book, :outline)
    == Standing { count: 1, best: 30, largest_escaped: none, latest: [30] }
  expect keep_watch(edit book, :outline, "EEE") == [42, 48, 54]
  for _ in 0..9 {
    expect keep_watch(edit book, :outline, "EEE") == [75, 75, 75]
  }

  expect Standing(book, :outline)
    == Standing { count: 11, best: 30, largest_escaped: 75, latest: List<Int?>.filled(10, none) }
}

test "a watch is the latest though the clock was once far in the future" {
  var book = List<Entry>()
  _ = keep_watch(edit book, :direction, "CCCCECECE", now: noon + 24h * 36500)
  _ = keep_watch(edit book, :direction, "EEE")
  expect Standing(book, :direction).latest == [19, none] and first_lie(book, :direction) == 34
}

test "watches that end at the same moment have the same order in every tab" {
  one = Entry(played(Watch(:length, 1, 0), "EEE"), noon)
  other = Entry(played(Watch(:length, 2, 0), "CCEEE"), noon)
  expect Standing([one, other], :length) == Standing([other, one], :length)
}
