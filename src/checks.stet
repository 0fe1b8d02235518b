// The three checks, and the targets that they hold a measurement to.
import json { Json }

// A measurement, a target or a tolerance, in exact tenths of its check's unit.
pub type Level = Decimal(1)
pub type Tolerance = Level where it >= 0, "can't be negative"

// Only a measurement from `lowest` to `highest` is usable. A target may be anything.
pub table Check       | unit: Str | lowest: Level | highest: Level {
  integrated_loudness | "LUFS"    | -150.0        | 150.0
  true_peak           | "dBTP"    | -150.0        | 150.0
  loudness_range      | "LU"      | 0.0           | 150.0
}

pub Check is Json

pub data Target {
  target: Level,
  tolerance: Tolerance,
  is_ceiling: Bool = false,  // If true, the tolerance has no lower bound.
}

// The house's targets, as the targets file has them.
pub data Targets { integrated_loudness: Target, true_peak: Target, loudness_range: Target }
pub Targets is Json

// A meter writes -inf for a silent program, and a blank or a number like -999 when it fails.
pub type Measurement = level(Level) | missing | unreadable(cell: Text) | out_of_range(cell: Text)

pub data Measurements {
  integrated_loudness: Measurement,
  true_peak: Measurement,
  loudness_range: Measurement,
}

pub fn Targets.of(self, check: Check) -> Target {
  match check {
    :integrated_loudness => @integrated_loudness
    :true_peak => @true_peak
    :loudness_range => @loudness_range
  }
}

pub fn Measurements.of(self, check: Check) -> Measurement {
  match check {
    :integrated_loudness => @integrated_loudness
    :true_peak => @true_peak
    :loudness_range => @loudness_range
  }
}

// Whether a meter could have measured this level, from -150.0 to 150.0. No loudness range is
// negative.
pub spec fn is_in_range(level: Level, check: Check) -> Bool {
  -1500 <= level.units <= 1500 and if check is :loudness_range { level.units >= 0 }
}

pub spec fn is_within(measured: Level, wanted: Target) -> Bool {
  measured.units <= wanted.target.units + wanted.tolerance.units
    and (wanted.is_ceiling or measured.units >= wanted.target.units - wanted.tolerance.units)
}

pub fn Target.allows(self, measured: Level) -> Bool {
  claim result == is_within(measured, self)
  claim never panics

  // A program that's exactly on target is never sent back.
  claim if measured == @target { result }

  excess = i128(measured.units) - i128(@target.units)
  excess <= @tolerance.units and (@is_ceiling or -excess <= @tolerance.units)
}

// Unknown names are refused, so that a misspelled `is_ceiling` can't go unnoticed.
pub fn read_targets(text: Str) -> Targets { json.decode_strict<Targets>(text) }
