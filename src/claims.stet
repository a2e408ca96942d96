// The savings that buyers are shown, such as "Save 30% compared with 12 × monthly".
import ./policy { Policy }
import ./savings { Saving }

// Claims show multiples of this percentage. It's kept out of the Policy, so that the code that
// chooses prices and gives reasons can't see it.
pub type ClaimStep = Int where 1 <= it <= 25

// A plan can be shown as saving up to `percent`, which is at least the advertised percentage.
pub data Claim { percent: Int, advertised: Saving }

// Returns the percentage that buyers see. It only rounds down, since a higher multiple of the step
// would promise more than they save, however near it is.
pub fn Claim.figure(self, step: ClaimStep) -> Int {
  // No buyer is promised more than they save, or less than she advertises, which is never 0%.
  claim @advertised.percent <= result <= max(@percent, @advertised.percent)

  // It's a multiple or her own figure, and the next multiple would be too much.
  claim if @percent >= step {
    (result % step == 0 or result == @advertised.percent) and @percent < (result / step + 1) * step
  }

  claim if @advertised.percent <= @percent < step { result == @percent }

  rounded = if @percent < step { @percent } else { @percent / step * step }
  max(rounded, @advertised.percent)
}

// How a claim has to read, in the report and in the price list.
pub spec fn Claim.words(self, policy: Policy, step: ClaimStep) -> [u8] {
  versus = policy.plans.get(@advertised.versus) else return []
  figure = @figure(step)
  "Save {figure}% compared with {@advertised.times} × {versus.name}".bytes
}

pub fn Claim.wording(self, policy: Policy, step: ClaimStep) -> Text {
  claim result == @words(policy, step)

  figure = @figure(step)
  "Save {figure}% compared with {@advertised.times} × {policy.plans[@advertised.versus].name}"
}
