// What the lab measures, and what a buyer accepts. Every measure is an exact percentage.
import json { Json }
import sql { Row }

pub type Hundredths = Decimal(2)
pub type Percent = Hundredths where 0 <= it <= 100

pub type Measure = moisture | starch | fiber
pub Measure is Json

pub data Results is Json, Row { moisture: Percent, starch: Percent, fiber: Percent }

pub fn Results.of(self, measure: Measure) -> Percent {
  match measure {
    :moisture => @moisture
    :starch => @starch
    :fiber => @fiber
  }
}

// Both ends are acceptable. An end that's left at its default is no limit.
pub data Range is Json { min: Percent = 0, max: Percent = 100 }
  where min <= max, "min can't be above max"

pub data Limits is Json {
  moisture: Range = Range {},
  starch: Range = Range {},
  fiber: Range = Range {},
}

pub fn Limits.on(self, measure: Measure) -> Range {
  match measure {
    :moisture => @moisture
    :starch => @starch
    :fiber => @fiber
  }
}

// Returns these limits without those on any other measure.
pub fn Limits.only(self, measures: [Measure]) -> Limits {
  Limits {
    moisture: if measures.has(:moisture) { @moisture } else { Range {} },
    starch: if measures.has(:starch) { @starch } else { Range {} },
    fiber: if measures.has(:fiber) { @fiber } else { Range {} },
  }
}
