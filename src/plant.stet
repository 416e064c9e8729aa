// The plant file: everything that the engineer enters, in the units that data sheets use. Each
// range is checked as the file is read. They're far wider than any real plant, and are there to
// keep the arithmetic finite.
import json { Json }
import ./timing { Range, Timing }
import ./uptake

// Litres a minute, measured at 0 °C and 1.01325 bar.
pub type Flow = Decimal(1)
pub type Percent = Decimal(2)
pub type Bar = Decimal(2)

type Amount = F64 where 0.0001 <= it <= 10_000_000.0, "must be from 0.0001 to 10000000"
type Kv = F64 where 0.0 <= it <= 100_000.0, "must be from 0 to 100000"
type Gauge = F64 where 0.0 <= it <= 100.0, "must be from 0 to 100"
type Demand = Flow where 0 < it <= 10_000_000, "must be from 0.1 to 10000000"

// A floor of 0.93 is a slip for 93, and would let plain air be quoted as oxygen.
pub type Floor = Percent
  where 21 < it <= 100, "must be a percentage above air's 21, and at most 100"

pub data Need {
  l_per_min: Demand,
  purity_percent: Floor,
  bar_gauge: Gauge,
  spare_bar: Bar = 0,  // what the model must hold above `bar_gauge`. Only a calibration sets it.
}

pub Need is Json { skip spare_bar }

// The pipeline's pressure, as the model has to meet it.
pub fn Need.model_bar_gauge(self) -> F64 { @bar_gauge + F64(@spare_bar) }

type AirPressure = F64 where 0.3 <= it <= 2.0, "must be from 0.3 to 2"
type Celsius = F64 where -60.0 <= it <= 100.0, "must be from -60 to 100"

pub data Site { air_bar: AirPressure, celsius: Celsius }

type VoidFraction = F64 where 0.01 <= it < 1.0, "must be at least 0.01, and below 1"
pub type CellCount = Int where 1 <= it <= 40
pub type WorkingPercent = Int where 1 <= it <= 100

// Each of the two beds.
pub data Beds {
  litres: Amount,
  granules_kg: Amount,
  void_fraction: VoidFraction,
  cells: CellCount,
  working_percent: WorkingPercent = 100,  // of the granules. Only a calibration sets it.
}

pub Beds is Json { skip working_percent }

pub fn Beds.working_share(self) -> F64 { F64(@working_percent) / 100.0 }

pub data Uptake { rate_per_second: Amount, uptake: uptake.Points }
pub data Granules { nitrogen: Uptake, oxygen: Uptake, argon: Uptake }
pub data Compressor { free_air_l_per_min: Amount, max_bar_gauge: Gauge }
pub data Valves { product_kv: Kv, purge_kv: Kv, equalize_kv: Kv, vent_kv: Kv }
pub data Receiver { litres: Amount }

type TickSeconds = F64 where 0.0001 <= it <= 3600.0, "must be from 0.0001 to 3600"

pub data Controller { tick_seconds: TickSeconds, timing: Timing, search: Range }

type Loss = F64 where 0.0 <= it < 100.0, "must be at least 0, and below 100"
pub type Years = F64 where 0.0 <= it <= 100.0, "must be from 0 to 100"

pub data Aging {
  capacity_loss_percent_per_year: Loss,
  rate_loss_percent_per_year: Loss,
  // the ages to report on, counted from the readings, or else from the uptake curves
  years: List<Years>,
}

// The two things that a calibration works out.
pub data Pair { cells: CellCount, working_percent: WorkingPercent }

type GaugeReading = Bar where 0 <= it <= 100, "must be from 0 to 100"

// The receiver's lowest purity and pressure on the real plant, at a steady draw.
pub data Reading {
  timing: Timing,
  l_per_min: Demand,
  purity_percent: Floor,
  bar_gauge: GaugeReading,
}

type Readings = List<Reading>
  where it.any(reading => reading.l_per_min != it[0].l_per_min), "needs two different draws or more"

pub data Calibration { least: Pair, most: Pair, readings: Readings }
  where least.cells <= most.cells and least.working_percent <= most.working_percent,
    "has a least that's above its most"

// The outlet's flowmeter, which has a mark at each whole multiple of this flow.
pub data Flowmeter { l_per_min_per_mark: Demand }

pub data Plant {
  need: Need,
  site: Site,
  beds: Beds,
  granules: Granules,
  compressor: Compressor,
  valves: Valves,
  receiver: Receiver,
  controller: Controller,
  aging: Aging,
  calibration: Calibration? = none,
  flowmeter: Flowmeter? = none,
}

pub Plant is Json { null_is_none = false }

// The model cuts the draw below the pipeline's pressure, so it can't stand for such a reading.
pub data LowReading { at: Int }

LowReading is Shown {
  fn text(self) -> LogLine {
    "\"calibration.readings[{@at}].bar_gauge\": is below the pipeline's pressure, in need.bar_gauge"
  }
}

// A misspelled name is an error, so that it can't go unnoticed.
pub fn parse(source: [u8]) -> Plant {
  plant = json.decode_strict<Plant>(source, accepts_non_finite: false)
  if plant.calibration is some(calibration) {
    for at, reading in calibration.readings {
      if F64(reading.bar_gauge) < plant.need.bar_gauge { fail LowReading { at } }
    }
  }

  plant
}
