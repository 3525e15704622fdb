// The measures of track geometry that tamping corrects.

pub table Measure | meaning: Str {
  top             | "dips in the running surface"
  alignment       | "sideways kinks"
  cant            | "error in the height of one rail above the other"
  twist           | "change of cant over a short base"
}

// One number for each measure: a site's deviations in millimetres, their daily growth, or their
// limits.
pub data Geometry { top: F64, alignment: F64, cant: F64, twist: F64 }
pub Geometry is vector

// In millimetres, and far above any real limit.
pub const largest_limit = 1_000.0

type LimitSizes = Geometry
  where Geometry.by(_ => 0.0).is_below(it), it.is_between(0.0, largest_limit)

type FifteenPlaces = Decimal(15)
pub type ExactLimit = FifteenPlaces where 0 < it <= 1_000

// Generated faults are judged by the floats, and recorded ones by the decimals that were written.
pub type Limits { pub readonly mm: LimitSizes, pub readonly exact: PerMeasure<ExactLimit> }

pub fn Limits.new(mm: LimitSizes) -> Limits {
  exact = PerMeasure<ExactLimit>.by(measure => {
    FifteenPlaces.from_float(mm.get(measure), :up) else panic("a limit is at most 1,000 mm")
  })

  Limits { mm, exact }
}

pub fn Geometry.by(value: fn(Measure) -> F64) -> Geometry {
  Geometry {
    top: value(:top),
    alignment: value(:alignment),
    cant: value(:cant),
    twist: value(:twist),
  }
}

pub fn Geometry.get(self, measure: Measure) -> F64 {
  match measure {
    :top => @top
    :alignment => @alignment
    :cant => @cant
    :twist => @twist
  }
}

pub fn Geometry.times(self, other: Geometry) -> Geometry {
  Geometry.by(measure => @get(measure) * other.get(measure))
}

pub fn Geometry.over(self, other: Geometry) -> Geometry {
  Geometry.by(measure => @get(measure) / other.get(measure))
}

// A measure that equals its limit has reached it.
pub fn Geometry.is_below(self, limits: Geometry) -> Bool {
  @top < limits.top
    and @alignment < limits.alignment
    and @cant < limits.cant
    and @twist < limits.twist
}

pub fn Geometry.is_between(self, low: F64, high: F64) -> Bool {
  low <= @top <= high
    and low <= @alignment <= high
    and low <= @cant <= high
    and low <= @twist <= high
}

pub fn Geometry.smallest(self) -> Measure {
  Measure.all.min_by(measure => @get(measure)) else panic("there are four measures")
}

// One value for each measure, of a kind that isn't a float.
pub data PerMeasure<T> { top: T, alignment: T, cant: T, twist: T }

pub fn PerMeasure.by<T, E>(value: fn(Measure) -> T fails E) -> PerMeasure<T> {
  PerMeasure {
    top: value(:top),
    alignment: value(:alignment),
    cant: value(:cant),
    twist: value(:twist),
  }
}

pub fn PerMeasure.get(self, measure: Measure) -> read T {
  match measure {
    :top => @top
    :alignment => @alignment
    :cant => @cant
    :twist => @twist
  }
}
