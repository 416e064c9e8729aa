// What a plant will deliver once its granules have aged, as they do mostly by taking up moisture.
import ./gas
import ./model { State }
import ./plant { Aging, Flow, Years }
import ./quote { Quote }
import ./rig { Rig }
import ./search { Tuned }
import ./settle { Settled }
import ./supply { Supply }

// Each year takes the same share of what's left.
fn share_left(loss_percent_per_year: F64, years: Years) -> F64 {
  (1.0 - loss_percent_per_year / 100.0).pow(years)
}

pub fn aged(rig: Rig, aging: Aging, years: Years) -> Rig {
  Rig {
    ..rig,
    slope: gas.scaled(rig.slope, share_left(aging.capacity_loss_percent_per_year, years)),
    rate: gas.scaled(rig.rate, share_left(aging.rate_loss_percent_per_year, years)),
  }
}

// What the hospital would get if it went on drawing today's flow. This is a warning, not a quote.
pub data Uncut { purity: F64, bar_gauge: F64, passes: Bool }

pub data Outlook {
  years: Years,
  capacity_left: F64,
  supply: Supply,
  uncut: Uncut?,  // none if nothing can be drawn today, or that cycle doesn't settle
}

// Returns the cycle at today's draw on this rig, whose largest passing draw is `most`. That one
// isn't solved again, since it's right at the floor, and from another start could land just under.
fn same_draw(rig: Rig, today: Settled, most: Quote?) -> Settled? {
  claim if result is some(cycle) {
    cycle.flow == today.flow
      and ((identical(cycle.rig, rig) and cycle.timing == today.timing)
        or (most is some(best) and identical(cycle, best.cycle)))
  }

  if most is some(best) and best.flow() == today.flow { return best.cycle }
  settle.settle(rig, today.timing, today.flow, State.cold(rig))
}

fn uncut(rig: Rig, today: Supply, most: Quote?) -> Uncut? {
  // It passes only if today's draw would earn a quote, with its pressure as well as its purity.
  claim if result is some(shown) {
    today.running is some(running)
      and same_draw(rig, running.cycle, most) is some(cycle)
      and shown.passes == quote.is_good_enough(cycle, today.need)
      and identical(shown.purity, cycle.run.lowest_purity)
  }

  running = try today.running
  cycle = try same_draw(rig, running.cycle, most)
  Uncut {
    purity: cycle.run.lowest_purity,
    bar_gauge: cycle.run.lowest_bar - rig.air_bar,
    passes: Quote.of(cycle, today.need) is not none,
  }
}

fn outlook(rig: Rig, aging: Aging, today: Supply, years: Years) -> Outlook {
  // Old granules are held to the same floor.
  claim identical(result.supply.need, today.need)
  claim identical(
    result.supply,
    supply.assess(aged(rig, aging, years), today.need, today.capacity.timing),
  )
  claim identical(result.uncut, uncut(aged(rig, aging, years), today, result.supply.capacity.best))

  // A row never quotes a draw and also says that it fails.
  claim if today.running is some(running)
      and result.supply.capacity.best is some(best)
      and best.flow() == running.flow() {
    result.uncut is some(shown) and shown.passes
  }

  worn = aged(rig, aging, years)
  left = supply.assess(worn, today.need, today.capacity.timing)
  Outlook {
    years,
    capacity_left: share_left(aging.capacity_loss_percent_per_year, years),
    uncut: uncut(worn, today, left.capacity.best),
    supply: left,
  }
}

// Returns an outlook for each age, at today's timing.
pub fn outlooks(rig: Rig, aging: Aging, today: Supply) -> List<Outlook> {
  aging.years.map(years => outlook(rig, aging, today, years))
}

// The timing searched again at some age, beside the most that the entered timing gives by then.
pub data Retimed { years: Years, best: Tuned, entered_flow: Flow }
