import json
import random
import ./founding
import ./samples {
  any_step, first_herd, hilla, ilta, kuura, member, paju, pass_summer, pass_to_winter, pass_year,
  routa, ruska,
}
import ./steps

fn forecast_of(herd: Herd, id: Id) -> Forecast {
  forecasts(herd).first_where(it => it.id == id) else panic("it has no forecast")
}

fn weights(herd: Herd, ids: [Id]) -> List<Int> {
  ids.map(id => forecast_of(herd, id).finished.weight())
}

fn chances(herd: Herd) -> List<Int> { forecasts(herd).map(it => it.knock_chance) }

test "with blank plans, the first summer's forecast is what goes on the wall" {
  var herd = first_herd()
  told = forecasts(herd)
  expect told.map(it => (it.finished.weight(), it.finished.points()))
    == [(1320, 20), (1400, 12), (2576, 36), (1360, 18), (1848, 38)]
  expect Part.all.map(part => told[0].gain_in(part)) == [440, 520, 360]
  expect told.all(it => it.knock_chance == 0 and it.barren_parts().is_empty())

  pass_summer(edit herd)
  expect forecasts(herd).is_empty()
  herd.shed()
  expect forecasts(herd).is_empty()
  expect herd.wall.sheds[42..].map(shed => shed.antler)
    == told.flat_map(it => [it.finished.left, it.finished.right])
}

test "one animal's plan changes the forecasts of those that share its licks" {
  var herd = first_herd()
  herd.plan_pasture(paju, :late, :shore)
  herd.plan_lick(paju, :late, :ash)
  expect weights(herd, [paju, hilla, routa]) == [1560, 1480, 1728]
  expect forecast_of(herd, paju).finished.points() == 26 and chances(herd)[0] == 8

  herd.pass_week()
  herd.move(paju, :fell)
  expect weights(herd, [paju]) == [1320] and forecast_of(herd, paju).finished.points() == 24
}

test "companions are forecast on the pasture that wins, until they part" {
  var herd = first_herd()
  herd.plan_pasture(ruska, :late, :shore)
  expect weights(herd, [ruska, ilta, hilla]) == [2656, 1460, 1300]
  herd.plan_pasture(ilta, :late, :fell)
  expect weights(herd, [ruska, ilta]) == [2264, 1160]
  herd.set_companion(ruska, none)
  expect weights(herd, [ruska, ilta]) == [2732, 1120]
}

test "an overruled pasture adds nothing to the chance of a knock" {
  var herd = first_herd()
  herd.set_companion(hilla, routa)
  herd.plan_pasture(hilla, :late, :mire)
  herd.plan_pasture(routa, :late, :birch)
  expect weights(herd, [hilla, routa]) == [1250, 1767] and chances(herd)[4] == 2
}

test "a plan for a part that has passed changes no forecast" {
  var herd = first_herd()
  herd.plan_pasture(hilla, :high, :birch)
  expect weights(herd, [hilla, ilta, ruska]) == [1235, 1325, 2481]
  told = forecasts(herd)
  herd.plan_pasture(hilla, :high, none)
  herd.plan_pasture(hilla, :early, :mire)
  expect forecasts(herd) == told
}

test "a forecast has the quirks that an animal has, and not the one that it's about to get" {
  var herd = first_herd()
  pass_year(edit herd)
  expect chances(herd) == [0, 72, 84, 22, 0, 72]
  calf = forecast_of(herd, kuura)
  expect (calf.finished.weight(), calf.finished.points()) == (0, 0)
  expect calf.barren_parts() == [:early, :high, :late]

  told = forecast_of(herd, ilta).finished
  expect told.weight() == 620 and (told.left.quirks.size, told.right.quirks.size) == (0, 2)
  herd.pass_week()
  expect forecast_of(herd, ilta).finished.left.quirks.size == 1 and chances(herd)[1] == 0
}

test "a calf's forecast follows the plan that it has from its mother" {
  var herd = first_herd()
  pass_to_winter(edit herd)
  herd.plan_pasture(ilta, :early, :mire)
  herd.plan_lick(ilta, :early, :salt)
  herd.begin_spring()
  expect weights(herd, [ilta, ruska, kuura]) == [340, 1344, 44] and chances(herd)[2] == 39
  expect forecasts(herd).map(it => it.barren_parts())
    == [[], [:high, :late], [], [], [], [:high, :late]]
}

test "a warning goes by a part's remaining weeks, and ends with the part" {
  // With salt this calf has 58 g a week to spare in the early mire, and without it has none.
  var herd = Herd(1, [member("Kid", :cow, :mire, age: 0)])
  herd.set_lick(0, :salt)
  herd.plan_lick(0, :late, :salt)
  for _ in 0..3 { herd.pass_week() }
  herd.set_lick(0, :bare)
  expect forecast_of(herd, 0).gain_in(:early) == 174
  expect forecast_of(herd, 0).barren_parts() == [:early, :high]
  herd.pass_week()
  expect forecast_of(herd, 0).barren_parts() == [:high]
}

// Plays out the summer, and compares each week of it with what was forecast.
fn expect_to_come_true(take herd: Herd) {
  told = forecasts(herd)
  expect told.map(it => it.id) == herd.at_home()
  var gains = Map<(Id, Int), Int>(), unhurt = Map<Id, F64>()

  // A knock would end the risk, so this reads it from the pasture and the companion.
  while herd.season is :summer(week) {
    for id in herd.at_home() {
      gains.get_or_insert((id, week / 4), 0) += herd.budget(id, week).spare()
      risk =
        herd.members[id].care.pasture.knock_risk + (herd.companion_temper(id)?.knock_risk else 0)
      unhurt.get_or_insert(id, 1.0) *= 1.0 - F64(risk) / 100.0
    }

    herd.pass_week()
  }

  for it in told {
    grown = herd.members[it.id].animal
    expect (it.finished.left.branches, it.finished.right.branches)
      == (grown.left.branches, grown.right.branches)
    expect it.finished.left.diary == grown.left.diary
    expect Part.all.sum(part => it.gain_in(part)) == grown.weight()
    expect it.barren_parts() == Part.all.filter(part => gains.get((it.id, Int(part))) == 0)
    chance = if it.finished.is_wary() { 0.0 } else { 100.0 - 100.0 * (unhurt.get(it.id) else 1.0) }
    expect F64(it.knock_chance) == chance.round()
  }
}

test "whatever the keeper has done, the forecast comes true, and is the same with any luck" {
  set_time_limit(120s)
  for seed in 0..10 {
    var herd = founding.founded(u32(seed)), rng = random.new(seed)
    for _ in 0..150 {
      steps.apply(edit herd, any_step(herd, edit rng))
      if herd.season is not :summer(_) { continue }
      expect_to_come_true(herd)
      for it in forecasts(herd) { expect it.finished.bumps == herd.members[it.id].animal.bumps }
    }

    pass_year(edit herd)
    luckier = json.encode(herd).replace("\{\"seed\":{seed},", "\{\"seed\":{seed + 100},")
    other = json.decode<Herd>(luckier)
    expect other.seed != herd.seed and forecasts(other) == forecasts(herd)
  }
}
