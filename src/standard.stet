// The limits that a beach's water is held to.
import json { Json }

pub type Tenths = Decimal(1)

// Bacteria in 100 mL of water. It's kept to one decimal place, as labs report it.
pub type Count = Tenths where 0 <= it <= 10_000_000

pub type Limit = Tenths where 1 <= it <= 10_000_000
pub type HoldingMinutes = Int where 1 <= it <= 10_080  // a week

// The defaults are the usual ones for enterococci in sea water.
pub data Standard is Json {
  single_sample_limit: Limit = 104,
  mean_limit: Limit = 35,
  holding_minutes: HoldingMinutes = 480,
}
