// Plans a day for a home battery, finds when it first runs out, and tries a way to prevent that.

import runninglevel { RunningLevel }

// The watt-hours gained or lost in each three hours from midnight: the sun's, less the household's.
const forecast: List<Int> = [-900, -700, 1800, 5200, 4100, -600, -5300, -2900]

fn print_day(battery: RunningLevel) {
  for period in 0..battery.size() {
    outcome = battery.outcome_at(period)
    var line = "{start_time(period)} {"{outcome.level}".pad_start(5)} Wh"
    if outcome.spill > 0 { line.add(", {outcome.spill} spilled") }
    if outcome.shortfall > 0 { line.add(", {outcome.shortfall} short") }
    Console.print(line)
  }
}

fn print_verdict(battery: RunningLevel) {
  wasted = battery.final_outcome().spill
  Console.print(match battery.next_shortfall() {
    some(period) => "It runs out in the {start_time(period)} period, and wastes {wasted} Wh."
    none => "It lasts all day, and wastes {wasted} Wh."
  })
}

fn start_time(period: Int) -> Text { "{(period * 3).zero_pad(2)}:00" }

fn main() {
  var battery = RunningLevel.new(floor: 0, ceiling: 8000, start: 2000, changes: forecast)
  print_day(battery)
  print_verdict(battery)

  Console.print("Now with the 1500 Wh wash moved from 18:00 to 12:00:")
  battery.set(6, forecast[6] + 1500)
  battery.set(4, forecast[4] - 1500)
  print_verdict(battery)
}
