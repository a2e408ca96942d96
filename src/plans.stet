// The developer's plans, each with what she'd like to keep of a sale, any floor, and its savings.
import ./proceeds { Kept }
import ./savings { Saving }

pub type Amount = Decimal(4)

// An amount that the developer asks to keep of a sale, in her home currency.
pub type Keep = Amount where it > 0

// `floor` is the least that she'll keep of a sale anywhere.
pub data Plan { name: Text, keep: Keep, floor: Keep? = none, savings: List<Saving> = [] }

pub spec fn Plan.clears_floor(self, kept: Int) -> Bool {
  if @floor is some(floor) { kept >= floor.units } else { true }
}

// Returns the plan's floor, if this amount is under it.
pub fn Plan.missed_floor(self, kept: Kept) -> Keep? {
  claim result == if @clears_floor(kept) { none } else { @floor }

  floor = try @floor
  if kept < floor.units { floor } else { none }
}

// A plan is only compared with earlier ones, so that one pass over the list can price them all.
pub type Plans = List<Plan>
  where every at, plan in it {
    every saving in plan.savings { saving.versus < at }
  }
