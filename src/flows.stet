// Finds the pressures at the end of one time step, and the gas that each valve passes in it.
//
//   compressor -> fed bed -+- link -> resting bed -> vent
//                          +- check valve -> receiver
//
// The flows are driven by the pressures at the step's end, so that no valve, however large, can
// make them overshoot.
import ./gas
import ./rig { Rig }
import ./timing { Stage }

// With all its valves shut, a vessel would end the step at `moles / room` bar.
pub data Vessel {
  moles: F64,
  room: F64,
  bar: F64,  // at the start of the step
}

// Each flow is the moles that pass in the step, in the direction that's drawn above.
pub data Flows { fed_bar: F64, resting_bar: F64, feed: F64, product: F64, link: F64, vent: F64 }

// What the fed bed sees through one valve: it loses `moles_per_bar` for each bar above `bar`.
data Outlet { moles_per_bar: F64, bar: F64 }

// The vessel's pressure rises as it fills, which holds the flow back as a second valve would.
fn outlet_into(moles: F64, room: F64, conductance: F64) -> Outlet {
  Outlet { moles_per_bar: conductance * room / (conductance + room), bar: moles / room }
}

fn Outlet.flow(self, bed_bar: F64) -> F64 { @moles_per_bar * (bed_bar - @bar) }

fn fed_bed_bar(bed: Vessel, feed: F64, link: Outlet, product: Outlet) -> F64 {
  moles = bed.moles + feed + link.moles_per_bar * link.bar
  room = bed.room + link.moles_per_bar
  if moles / room <= product.bar { return moles / room }  // The check valve stays shut.

  (moles + product.moles_per_bar * product.bar) / (room + product.moles_per_bar)
}

data Openings { compressor: F64, product: gas.Valve, link: gas.Valve, vent: gas.Valve }

fn openings(rig: Rig, stage: Stage) -> Openings {
  feeding = Openings {
    compressor: rig.compressor,
    product: rig.product_valve,
    link: gas.shut,
    vent: rig.vent_valve,
  }

  match stage {
    :vent => feeding
    :purge => Openings { ..feeding, link: rig.purge_valve }
    :equalize => Openings {
      compressor: 0.0,
      product: gas.shut,
      link: rig.equalize_valve,
      vent: gas.shut,
    }
  }
}

pub fn balance(
  rig: Rig,
  stage: Stage,
  seconds: F64,
  fed: Vessel,
  resting: Vessel,
  receiver: Vessel,
) -> Flows {
  open = openings(rig, stage)
  vent_conductance = open.vent.conductance(resting.bar, rig.air_bar) * seconds
  resting_moles = resting.moles + vent_conductance * rig.air_bar
  resting_room = resting.room + vent_conductance
  link_conductance = open.link.conductance(fed.bar, resting.bar) * seconds
  link = outlet_into(resting_moles, resting_room, link_conductance)
  product_conductance = open.product.conductance(max(fed.bar, receiver.bar), receiver.bar) * seconds
  product = outlet_into(receiver.moles, receiver.room, product_conductance)

  // The compressor gives all that it can, but unloads so as not to pass its highest pressure.
  full_feed = open.compressor * seconds
  unloaded_bar = fed_bed_bar(fed, 0.0, link, product)
  loaded_bar = fed_bed_bar(fed, full_feed, link, product)
  fed_bar = max(unloaded_bar, min(loaded_bar, rig.max_bar))

  link_flow = link.flow(fed_bar)
  product_flow = max(product.flow(fed_bar), 0.0)
  resting_bar = (resting_moles + link_flow) / resting_room
  feed = if fed_bar == unloaded_bar {
    0.0
  } else if fed_bar == loaded_bar {
    full_feed
  } else {
    fed.room * fed_bar - fed.moles + link_flow + product_flow
  }

  Flows {
    fed_bar,
    resting_bar,
    feed,
    product: product_flow,
    link: link_flow,
    vent: vent_conductance * (resting_bar - rig.air_bar),
  }
}
