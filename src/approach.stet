// How near a target will come, and when, if both vessels keep their ground tracks.
import vectors { Vec2 }
import ./rounding
import ./scene { Vessel }

pub type Cpa = Decimal(2)   // in nautical miles
pub type Tcpa = Decimal(1)  // in minutes

pub data Approach {
  cpa: Cpa,
  tcpa: Tcpa,
  offset: Vec2<F64>,  // where she'll then lie from own ship, in miles east and north
}

pub type CpaLimit = Cpa where 0 <= it <= 20, "has to be from 0 to 20 miles"
pub type TcpaLimit = Int where 1 <= it <= 600, "has to be from 1 to 600 minutes"

pub data Limits { cpa: CpaLimit, tcpa: TcpaLimit }

pub const usual_limits = Limits { cpa: 1, tcpa: 60 }

// This goes by the rounded figures, so that a reader who has only those comes to the same answer.
pub fn Approach.is_a_risk(self, limits: Limits) -> Bool {
  @cpa <= limits.cpa and @tcpa <= Tcpa.units(limits.tcpa * 10)
}

// The target has to be closing.
pub fn closest(own: Vessel, target: Vessel) -> Approach {
  (start, motion) = (own.offset_to(target), target.velocity() - own.velocity())
  hours = -start.dot(motion) / motion.length_squared()
  offset = start + motion * hours
  Approach {
    cpa: Cpa.from_float(offset.length() + rounding.cpa_miles, :half_up)
      else panic("she comes no farther off than she is now"),
    tcpa: Tcpa.from_float(hours * 60.0 + rounding.tcpa_minutes, :half_up)
      else panic("she's closing, so she gets there in the end"),
    offset,
  }
}
