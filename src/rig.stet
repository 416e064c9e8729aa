// A plant's hardware in the model's own units: moles, seconds and absolute bar.
import ./gas { PerGas, Valve }
import ./plant { CellCount, Plant }
import ./uptake

pub data Rig {
  cells: CellCount,    // in each bed
  cell_room: F64,      // the moles of free gas in a cell, for each bar
  slope: PerGas,       // the moles that a cell's empty granules take up, for each bar
  affinity: PerGas,    // as in uptake.Curve
  rate: PerGas,        // how fast the granules approach their curve, per second
  receiver_room: F64,  // moles for each bar
  compressor: F64,     // moles a second
  air_bar: F64,
  max_bar: F64,
  pipeline_bar: F64,
  product_valve: Valve,
  purge_valve: Valve,
  equalize_valve: Valve,
  vent_valve: Valve,
  tick_seconds: F64,
}

pub fn Rig.of(plant: Plant) -> Rig {
  kelvin = gas.kelvin(plant.site.celsius)
  air_bar = plant.site.air_bar
  beds = plant.beds
  granules = plant.granules
  nitrogen = uptake.fit(granules.nitrogen.uptake)
  oxygen = uptake.fit(granules.oxygen.uptake)
  argon = uptake.fit(granules.argon.uptake)
  cell_kg = beds.granules_kg * beds.working_share() / F64(beds.cells)
  Rig {
    cells: beds.cells,
    cell_room: gas.moles_per_bar(beds.litres * beds.void_fraction / F64(beds.cells), kelvin),
    slope: gas.scaled([nitrogen.slope, oxygen.slope, argon.slope], cell_kg),
    affinity: [nitrogen.affinity, oxygen.affinity, argon.affinity],
    rate: [
      granules.nitrogen.rate_per_second,
      granules.oxygen.rate_per_second,
      granules.argon.rate_per_second,
    ],
    receiver_room: gas.moles_per_bar(plant.receiver.litres, kelvin),
    // Free air is measured at the intake, so a hot or high site gets fewer moles from it.
    compressor: gas.moles_per_bar(plant.compressor.free_air_l_per_min / 60.0, kelvin) * air_bar,
    air_bar,
    max_bar: air_bar + plant.compressor.max_bar_gauge,
    pipeline_bar: air_bar + plant.need.model_bar_gauge(),
    product_valve: Valve.of_kv(plant.valves.product_kv, kelvin),
    purge_valve: Valve.of_kv(plant.valves.purge_kv, kelvin),
    equalize_valve: Valve.of_kv(plant.valves.equalize_kv, kelvin),
    vent_valve: Valve.of_kv(plant.valves.vent_kv, kelvin),
    tick_seconds: plant.controller.tick_seconds,
  }
}

// The gases compete for the same sites, so each one's uptake is its slope times its pressure, times
// the share of the sites that this returns. That's the extended Langmuir rule.
pub fn Rig.free_sites(self, free_gas: PerGas) -> F64 {
  crowding = @affinity[0] * free_gas[0] + @affinity[1] * free_gas[1] + @affinity[2] * free_gas[2]
  @cell_room / (@cell_room + crowding)
}

// Returns the moles that a cell's granules would come to hold beside this much free gas.
pub fn Rig.held_at_rest(self, free_gas: PerGas) -> PerGas {
  held = [@slope[0] * free_gas[0], @slope[1] * free_gas[1], @slope[2] * free_gas[2]]
  gas.scaled(held, @free_sites(free_gas) / @cell_room)
}
