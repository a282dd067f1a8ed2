import json
import ./watch { played }

const noon = Moment.from_ms(1_800_000_000_000)

// A tab that's in this watch.
pub fn keeping(watch: Watch) -> Rota {
  var rota = Rota { chosen: watch.fault }
  rota.watches[watch.fault] = watch
  rota
}

fn give_up(edit rota: Rota) {
  watch = rota.in_view() else panic("no watch is in view")
  rota.judge(Puzzle(watch.plan()), none, noon)
}

test "each kind keeps its own watch, in its hunt or its review, with the start that it had" {
  var rota = keeping(played(Watch(:direction, 5, 0), "CC"))
  rota.travel_on()
  left = rota.in_view()
  rota.leave()
  expect rota.in_view() is none
  rota.choose(:length, 6, 0)
  give_up(edit rota)

  rota.choose(:direction, 7, 4)
  expect rota.in_view() == left and left?.plan().lie.size() == 23 and left?.phase() == :hunting
  rota.choose(:length, 8, 4)
  expect rota.in_view() is some(watch)
    and (watch.seed, watch.stop(), watch.phase(), watch.escapes()) == (6, 0, :reviewing, 1)
  expect rota.unfiled.is_empty()
  expect json.try_decode<Rota>(json.encode(rota)) == rota
}

test "no watch moves while the player is with the caravan" {
  var rota = Rota()
  rota.choose(:length, 6, 0)
  puzzle = Puzzle(Watch(:length, 6, 0).plan())
  rota.leave()
  rota.judge(puzzle, none, noon)
  rota.travel_on()
  expect rota.under_way(:length) == Watch(:length, 6, 0)
}

test "the last verdict makes one entry, and another watch begins only after its review" {
  var rota = keeping(played(Watch(:outline, 5, 0), "CECE"))
  rota.travel_on()
  for _ in 0..2 { give_up(edit rota) }
  entry = Entry { fault: :outline, seed: 5, result: 75, largest_escaped: 75, finished_at: noon }
  expect rota.unfiled == [entry]

  rota.choose(:outline, 6, 2)
  expect rota.in_view()?.seed == 5 and rota.in_view()?.phase() == :reviewing
  rota.travel_on()
  give_up(edit rota)
  rota.choose(:outline, 6, 2)
  expect rota.in_view() == Watch(:outline, 6, 2) and rota.unfiled == [entry]
}
