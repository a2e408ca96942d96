# Notes

## Open questions
- **Should `--out x > x` be refused?** The shell empties x first, so it's taken to be an empty file. The
  list then replaces the report, and the reasons for any changes are lost.

## Rules that must always hold
1. Every price has one of the endings that I permit.
2. Every price is written with its currency's own number of decimals.
3. A saving that I'm told I can display is never larger than the real one.
4. No country's saving, real or displayed, is smaller than the one that I advertise.
5. A fixed price is listed exactly, or its country has no prices. What I keep of every other price is
   within its own country's tolerance of its own country's target.
6. A country's current prices stay unchanged while they meet all of my constraints, including regions,
   floors and fixed prices, and I'm given a reason for each one that changes.
7. A country is left without prices only if no set of prices meets my constraints.
8. The report and the saved list give the same prices and claims, each under its own country and
   plan, and a saved list has every plan in every country.
9. If I give no current list, a file with anything in it is never replaced.
10. If I give one, such a file is only replaced if it's a price list with nothing in columns of my own.
11. No price, whether new, unchanged or fixed, keeps less than its plan's floor.
12. The claims' step never changes a price, a reason, or whether a country has prices.
13. Unused endings and columns of my own never change a price or a claim.

## Other rules
- My constraints are just those that README.md gives, and none is bent to give a country prices.
- It's a target that's already rounded that has to be 10% above its floor.
- A floor that's above the tolerance's minimum takes its place in NO PRICES too. A current price that's
  under both has the floor as its reason, whichever is higher.
- Spaces around a fixed price are ignored, as in the current list, but a number without quotes is refused.
- Of several plans with no possible price, fixed or not, the earliest is reported. Where savings are
  the obstacle, all of the country's fixed prices are listed, even those that have no part in it. So
  is each other plan's floor, if it's above the minimum of the country's own tolerance and target, once
  that minimum is rounded up to four decimals.
- A mistake in a region is refused even if no country uses it. A region may share a country's name.
- A sale's tax and fee are each rounded half up to the currency's smallest unit. What's kept is
  rounded down to four decimals of the home currency. The tolerance includes its edges.
- A step is written as plain digits, so `5.0`, `"5"` and `null` are refused.
- An advertised saving is a whole percent from 1 to 99. Other percentages and targets have up to four
  decimals.
- A reason for a change is a constraint that the old price would break beside the other plans' new
  prices. A missed saving is only given if the old price has no fault of its own.
- Where savings leave a country without prices, the report names just those that can't be given
  together. If there are several such conflicts, it gives the one among the earliest plans.
- Decimals are ISO 4217's. Where a store wants whole amounts, as for HUF or IDR, use endings with no
  point.
- A price is above zero, and has at most fifteen digits, counting its decimals.
- A current price is refused, and not skipped, if its country or plan isn't in the setup, if it's
  repeated, if it's in another currency, or if it has too many decimals. Delete its row to start afresh.
  A row with no country, plan, currency or price at all is passed over.
- The home currency needs no rate, and any that it has must be 1. Rates and endings that no country
  uses have no effect, whatever they say, so long as the files are well-formed CSV and JSON. But no
  currency may be listed twice under `endings`.
- A second `--current` or `--out` is refused, even if it names the same file.
- `--out` replaces its file whole or not at all, and can't name the setup or the rates.
- Spaces around a heading are ignored, but capitals aren't, so `Claims` is a column of my own. So is
  a second `claims`. Tabs, line breaks and no-break spaces in an empty column count as spaces.
- A heading of my own counts as text outside the five columns, even with nothing under it. A file with
  only a line break isn't empty. A draft's rows may differ in length, though a current list's may not.
- A mistake in a file is reported before a refusal to save over a file. That refusal comes even if a
  country has no prices.
