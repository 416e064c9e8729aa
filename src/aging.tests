import ./samples

fn outlooks_for(aging: Aging) -> (Supply, List<Outlook>) {
  hospital = samples.coarse_hospital()
  rig = Rig.of(hospital)
  today = supply.assess(rig, hospital.need, hospital.controller.timing)
  (today, outlooks(rig, aging, today))
}

expect share_left(10.0, 2.0).is_near(0.81, 1e-12)
expect share_left(19.0, 0.5).is_near(0.9, 1e-12)

test "at age 0 nothing has changed" {
  (today, found) = outlooks_for(Aging {
    capacity_loss_percent_per_year: 20.0,
    rate_loss_percent_per_year: 20.0,
    years: [0.0],
  })

  expect found[0].supply.capacity.flow() == today.capacity.flow()
  expect found[0].supply.shortfall == today.shortfall
}

test "either kind of wear costs output, and costs purity only if the draw isn't cut" {
  (capacity_loss_percent_per_year, rate_loss_percent_per_year) = each((4.0, 0.0), (0.0, 10.0))
  aging = Aging { capacity_loss_percent_per_year, rate_loss_percent_per_year, years: [8.0] }
  (today, found) = outlooks_for(aging)
  worn = found[0].supply
  expect 0 < worn.capacity.flow() < today.capacity.flow() and worn.shortfall > today.shortfall
  expect worn.running is some(running) and running.cycle.run.lowest_purity >= 0.74
  expect found[0].uncut is some(cycle) and cycle.purity < 0.74 and not cycle.passes
}

test "dead granules pass plain air, and get no quote" {
  (_, found) = outlooks_for(Aging {
    capacity_loss_percent_per_year: 99.999,
    rate_loss_percent_per_year: 0.0,
    years: [100.0],
  })

  expect found[0].supply.running is none and found[0].supply.shortfall == 500
  expect found[0].uncut is some(cycle) and cycle.purity.is_near(0.2095, 1e-4)
}

test "a draw that stays pure but loses the pipeline's pressure doesn't pass" {
  var hospital = samples.coarse_hospital()
  hospital.need.purity_percent = 60
  rig = Rig.of(hospital)
  today = supply.assess(rig, hospital.need, hospital.controller.timing)
  expect uncut(rig, today, none) is some(cycle) and cycle.passes

  weak = Rig { ..rig, compressor: 0.9 * rig.compressor }
  expect uncut(weak, today, none) is some(cycle)
    and cycle.purity > 0.6
    and cycle.bar_gauge < 4.2
    and not cycle.passes
}

test "each kind of wear changes its own part of the granules, and nothing else" {
  rig = Rig.of(samples.hospital())
  aging = Aging {
    capacity_loss_percent_per_year: 50.0,
    rate_loss_percent_per_year: 75.0,
    years: [],
  }

  expect aged(rig, aging, 2.0)
    == Rig { ..rig, slope: gas.scaled(rig.slope, 0.25), rate: gas.scaled(rig.rate, 0.0625) }
}

test "a draw that's right at the floor doesn't fail on granules that haven't aged" {
  var hospital = samples.coarse_hospital()
  hospital.need = plant.Need { l_per_min: 5000, purity_percent: 72.3, bar_gauge: 4.2 }
  rig = Rig.of(hospital)
  today = supply.assess(rig, hospital.need, hospital.controller.timing)
  unaged = outlook(rig, hospital.aging, today, 0.0)
  expect unaged.supply.capacity.flow() == today.capacity.flow()
  expect unaged.uncut is some(cycle) and cycle.passes and cycle.purity >= 0.723
}
