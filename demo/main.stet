// Plans a day for a home battery. It finds when the battery runs low, works out what to sell and
// buy, and then tries moving some of the load instead.

import runninglevel { Extreme, RunningLevel }

// The watt-hours gained or lost in each three hours from midnight: the sun's, less the household's.
const forecast: List<Int> = [-900, -700, 1800, 5200, 4100, -600, -5300, -2900]

// The watt-hours that the household likes to keep for a power cut.
const reserve = 1000

fn print_day(battery: RunningLevel) {
  for period in 0..battery.size() {
    outcome = battery.outcome_at(period)
    var line = "{start_time(period)} {"{outcome.level}".pad_start(5)} Wh"
    if outcome.spill > 0 { line.add(", {outcome.spill} spilled") }
    if outcome.shortfall > 0 { line.add(", {outcome.shortfall} short") }
    Console.print(line)
  }
}

fn print_verdict(battery: RunningLevel) {
  wasted = battery.final_outcome().spill
  Console.print(match battery.next_shortfall() {
    some(period) => "It runs out in the {start_time(period)} period, and wastes {wasted} Wh."
    none => "It lasts all day, and wastes {wasted} Wh."
  })
}

fn print_outlook(battery: RunningLevel) {
  if battery.lowest(0, battery.size()) is some(Extreme { level, position }) {
    Console.print("Its low point is {level} Wh, in the {start_time(position)} period.")
  }

  if battery.highest(0, battery.size()) is some(Extreme { level, position }) {
    Console.print("Its high point is {level} Wh, in the {start_time(position)} period.")
  }

  dip = battery.next_below(reserve) else return
  Console.print("It first dips into the reserve in the {start_time(dip)} period.")
  if battery.next_above(reserve, dip) is some(recovery) {
    Console.print("It's back above the reserve in the {start_time(recovery)} period.")
  }
}

// Sells once, just before the first spill, and buys once, just before the first shortfall. That's
// enough for this forecast, but another could still spill or run short.
fn trade(edit battery: RunningLevel) {
  end = battery.size()
  (draw, top_up) = (battery.safe_draw(0, end), battery.safe_top_up(0, end))
  Console.print("At 00:00, it's safe to sell up to {draw} Wh, or to buy up to {top_up} Wh.")

  if battery.next_spill() is some(period) {
    amount = battery.needed_draw(period, end)
    Console.print("Sell {amount} Wh at {start_time(period)}.")
    add_to_period(edit battery, period, -amount)
  }

  if battery.next_shortfall() is some(period) {
    amount = battery.needed_top_up(period, end)
    Console.print("Buy {amount} Wh at {start_time(period)}.")
    add_to_period(edit battery, period, amount)
  }
}

// An entry of its own would move the later periods along. An amount never takes the level past a
// limit, so adding it to the period's change comes to the same thing.
fn add_to_period(edit battery: RunningLevel, period: Int, amount: i128) {
  change = battery.get(period) else panic("the period is part of the day")
  battery.set(period, Int(change + amount))
}

fn start_time(period: Int) -> Text { "{(period * 3).zero_pad(2)}:00" }

fn main() {
  var battery = RunningLevel.new(floor: 0, ceiling: 8000, start: 2000, changes: forecast)
  print_day(battery)
  print_verdict(battery)
  print_outlook(battery)

  var with_trades = copy battery
  trade(edit with_trades)
  print_verdict(with_trades)

  Console.print("Now with no trades, and the 1500 Wh wash moved from 18:00 to 12:00:")
  battery.set(6, forecast[6] + 1500)
  battery.set(4, forecast[4] - 1500)
  print_verdict(battery)
}
