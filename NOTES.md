# Notes

## Rules that must always hold
1. Every price has one of the endings that I permit, and is written with its currency's own number of
   decimals.
2. A saving that I'm told I can display is never larger than the real one, and neither is smaller than
   the one that I advertise.
3. A fixed price is listed exactly, or its country has no prices. What I keep of every other price is
   within its own country's tolerance of its own country's target. No price of either kind keeps less
   than its plan's floor.
4. A country's current prices stay unchanged while they meet all of my constraints, and I'm given a
   reason for each one that changes.
5. A country is left without prices just when no set of prices meets my constraints.
6. The report and the saved list give the same prices and claims, each under its own country and
   plan, and a saved list has every plan in every country.
7. A file with anything in it is only replaced if I give a current list, and the file is a price list
   with nothing in columns of my own.
8. The claims' step never changes a price, a reason, or whether a country has prices.
9. Columns of my own, and rates and endings that no country uses, never change a price or a claim.

## Other rules
**Amounts**
- A sale's tax and fee are each rounded half up to the currency's smallest unit. What's kept is
  rounded down to four decimals of the home currency. The tolerance includes its edges.
- It's a target that's already rounded that has to be 10% above its floor.
- Decimals are ISO 4217's. Where a store wants whole amounts, as for HUF or IDR, use endings with no
  point.
- A price is above zero, and has at most fifteen digits, counting its decimals.

**The setup and the rates**
- An advertised saving is a whole percent from 1 to 99. Other percentages and targets have up to four
  decimals. A step is written as plain digits, so `5.0`, `"5"` and `null` are refused.
- Spaces around a fixed price are ignored, as in the current list, but a number without quotes is refused.
- A mistake in a region is refused even if no country uses it. A region may share a country's name.
- The home currency needs no rate, and any that it has must be 1.
- Unused rates and endings may say anything, so long as the files are well-formed CSV and JSON. But no
  currency may be listed twice under `endings`.

**The current list**
- A current price is refused, and not skipped, if its country or plan isn't in the setup, if it's
  repeated, if it's in another currency, or if it has too many decimals. Delete its row to start afresh.
  A row with no country, plan, currency or price at all is passed over.
- Spaces and tabs around a heading are ignored, but capitals and no-break spaces aren't, so `Claims` is
  a column of my own. So is a second `claims`.

**The report**
- A reason for a change is a constraint that the old price would break beside the other plans' new
  prices. A missed saving is only given if the old price has no fault of its own. A price that's under
  both its floor and the tolerance's minimum has the floor as its reason, whichever is higher.
- Of several plans with no possible price, fixed or not, the earliest is reported. A floor that's above
  the tolerance's minimum takes its place there.
- Where savings leave a country without prices, the report names just those that can't be given
  together. If there are several such conflicts, it gives the one among the earliest plans. It lists even
  the fixed prices that have no part in it, and compares each floor with the country's own minimum, once
  that's rounded up to four decimals.

**Saving**
- In a file that `--out` would replace, line breaks and form feeds around a heading are ignored too.
- A heading of my own counts as text outside the five columns, even with nothing under it. Tabs, line
  breaks and no-break spaces in an empty column don't.
- A file with only a line break isn't empty. A draft's rows may differ in length, though a current
  list's may not.
- A mistake in a file is reported before a refusal to save over a file. That refusal comes even if a
  country has no prices.
