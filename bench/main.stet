// Times `new`, the five edits and six of the questions, at random positions where they take one.
// The one argument is the number of changes, which is a million if it's left out.

import random
import runninglevel { RunningLevel }

const calls = 500_000

fn random_change(edit rng: random.Rng) -> Int { rng.below(2001) - 1000 }

// The calls' results are added up and printed, so that the compiler can't drop the work.
fn time<E>(name: Str, count: Int, call: fn() -> Int fails E) fails E {
  start = Clock.monotonic()
  var checksum = 0
  for _ in 0..count { checksum +%= call() }
  nanoseconds = (Clock.monotonic() - start).micros() * 1000 / count
  Console.print("{name.pad_end(20)}{nanoseconds.with_commas().pad_start(12)} ns   ({checksum})")
}

fn main() -> u8 {
  size = if Env.args().first() is some(arg) { arg.to_int() else 0 } else { 1_000_000 }
  if size < 1 {
    Log.line("the number of changes has to be a whole number above 0")
    return 2
  }

  var rng = random.new(1)
  changes = List.filled_by(size, _ => random_change(edit rng))
  var tank = RunningLevel.new(floor: 0, ceiling: 50_000, start: 0)
  time("push", size, () => {
    tank.push(random_change(edit rng))
    0
  })

  time("new", 1, () => {
    tank = RunningLevel.new(floor: 0, ceiling: 50_000, start: 0, changes: changes)
    tank.size()
  })

  time("level_before", calls, () => tank.level_before(rng.below(size)))
  time("outcome_between", calls, () => {
    (a, b) = (rng.below(size), rng.below(size))
    Int(tank.outcome_between(min(a, b), max(a, b)).spill)
  })

  time("next_shortfall", calls, () => tank.next_shortfall(rng.below(size)) else size)
  time("next_below", calls, () => tank.next_below(rng.below(50_000), rng.below(size)) else size)
  time("lowest", calls, () => {
    (a, b) = (rng.below(size), rng.below(size))
    tank.lowest(min(a, b), max(a, b))?.position else size
  })

  time("safe_draw", calls, () => {
    (a, b) = (rng.below(size), rng.below(size))
    Int(tank.safe_draw(min(a, b), max(a, b)))
  })

  time("set", calls, () => {
    tank.set(rng.below(size), random_change(edit rng))
    0
  })

  time("insert", calls, () => {
    tank.insert(rng.below(tank.size()), random_change(edit rng))
    0
  })

  time("remove", calls, () => tank.remove(rng.below(tank.size())))
  time("correct_to_reading", calls, () => {
    Int(tank.correct_to_reading(rng.below(size), rng.below(50_001)))
  })

  0
}
