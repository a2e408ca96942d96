// All that the report and the price list are written from.
import ./claims { ClaimStep }
import ./countries { Country }
import ./policy { Policy }
import ./verdict { Verdict }

// Each country's verdict is at its own position. The step only joins the verdicts here, once
// they've been decided without it.
pub type Outcome {
  pub readonly policy: read Policy,
  pub readonly step: ClaimStep,
  pub readonly countries: [Country],
  pub readonly verdicts: List<Verdict>,
}
  claim @verdicts.size == @countries.size

pub fn Outcome.new(
  policy: Policy,
  step: ClaimStep,
  countries: [Country],
  take verdicts: List<Verdict>,
) -> Outcome {
  proved require verdicts.size == countries.size

  Outcome { policy, step, countries, verdicts }
}
