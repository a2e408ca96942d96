# Regional Price Ladders
Chooses natural-looking local prices for an app's plans. It preserves the savings that you advertise
between them, and leaves your prices alone through small swings in exchange rates.

## Running it
Building needs Python 3.11 or later and a C compiler. The program needs the folder main.foreign,
which is built beside it.

    stet build
    tmp/main example/setup.json example/rates.csv --out tmp/prices.csv

That prices three plans in thirty currencies, and saves the price list. The example's rates, taxes
and fees are only illustrations. When the rates move, give it the list that's on sale:

    sed 's/JPY,150/JPY,160/' example/rates.csv > tmp/rates.csv
    tmp/main example/setup.json tmp/rates.csv --current tmp/prices.csv

It prints each country's prices, the savings that it can display, and the reasons for any changes:

    Japan (JPY)
      monthly   880  keeps   4.2500 USD  was 800
      yearly   6600  keeps  31.8750 USD  unchanged
      family   1480  keeps   7.1437 USD  unchanged
      Claim for yearly: Save 37% compared with 12 × monthly
      Claim for family: Save 57% compared with 4 × monthly
      Why monthly changed: 800 keeps 3.8625 USD, under the minimum of 3.9100 USD

Nothing is saved without `--out`, which may name the current list. So that your files aren't lost,
one that has anything in it is only replaced, by whatever path or link, if all of these hold:
- You gave `--current`. To start afresh, delete the file.
- It's a price list, which is CSV with the headings `country`, `plan`, `currency` and `price` in any
  order. Its rows needn't match your setup, so an old draft will do.
- It has no text outside the price list's five columns. If it has, save under another name.

| Exit code | Meaning |
|-|-|
| 0 | Every country has prices. |
| 1 | In some country no prices meet your constraints. The report says why, and nothing is saved. |
| 2 | An option or a file is wrong, or `--out` is refused. There's no report, and no file is changed. |
| 3 | The report or the price list couldn't be written. |

## Your files
**The setup** is JSON. Start from [example/setup.json](example/setup.json).

| Field | Meaning |
|-|-|
| `home_currency` | The currency that you're paid in. |
| `store_fee_percent` | The store's share of a price without its tax. A country can have its own. |
| `tolerance` | How far what you keep may be from its target: `below_percent` and `above_percent`. A wider tolerance means fewer changes. |
| `plans` | Each has a `name`, the target that you'd like to `keep` of a sale in your home currency, and any `savings` or `floor`. |
| `savings` | `{"percent": 30, "times": 12, "versus": "monthly"}` means at least 30% less than 12 × monthly. `versus` is a plan that's listed earlier. |
| `floor` | The least that you'll keep of a sale anywhere, in your home currency. It's above zero, no more than `keep`, and has up to four decimals. |
| `regions` | Optional. Each has a `name`, a `level_percent` that's a whole number from 1 to 200, and may have its own `tolerance`. |
| `claim_step_percent` | Optional, and a whole number from 1 to 25. Claims show multiples of it, in place of whole percents. |
| `endings` | The permitted endings for each currency, such as `".99"` or `"9.99"`. One with no point is a whole amount's, so `"99"` permits 499 yen or 499.00 rupees. |
| `countries` | Each has a `name`, a `currency` and a `tax_percent`. Add `"tax_in_price": false` where the tax is added at checkout. It may name its `region`, and have `fixed` prices. |
| `fixed` | `{"monthly": "199"}` sets that plan's price in the country. It's text, written as in the price list, with a permitted ending. |

**A step** gives you fewer banners to make. At 5, the first example's thirteen percentages become four.
Each claim shows the nearest multiple that isn't more than the real saving, so 32% and 34% both read
`Save 30%`. If that multiple is under the saving that you advertise, your own figure takes its place, so
with 32% advertised they both read `Save 32%`. A saving that's under the step keeps its whole percent, so
4% stays 4%. The step changes no price, and no percentage in `Why … changed` or after NO PRICES.

**The rates** are CSV, with the columns `currency` and `rate`. A rate is how much of that currency one
unit of your home currency buys, with up to ten decimals.

**The price list** is CSV, with the columns `country`, `plan`, `currency`, `price` and `claims`.
`--current` needs only the first four, and a plan that has no row gets a new price.

Both may have columns of your own, even ones that share a heading. But a repeat of a heading that's read,
such as `price` or `rate`, is refused.

## Pricing each market on its own terms
[example/markets.json](example/markets.json) uses regions, floors and fixed prices:

    tmp/main example/markets.json example/rates.csv

    India (INR), emerging at 55% (raised from 40%)
      monthly   299.00  keeps   2.4419 USD  new
      yearly   2299.00  keeps  18.7761 USD  new
      family    499.00  keeps   4.0753 USD  new, fixed
      Claim for yearly: Save 35% compared with 12 × monthly
      Claim for family: Save 58% compared with 4 × monthly

- **A region** makes each plan's target a percentage of its `keep`, rounded up to four decimals.
  Switzerland is premium, at 120%, so its monthly target is 5.10 dollars. Japan has no region, and aims
  for 4.25. India and Brazil are emerging, which also has a wider tolerance than the setup's.
- **A floor** raises a level that's under 100 until every target is at least 10% above its floor, but
  never past 100. At 40%, yearly's target would be 13.60, against a floor of 17. It reaches 18.70 at
  55%, so all three plans rise to 55%. The tolerance would then let yearly keep as little as 15.895, so
  the floor takes that minimum's place.
- **A fixed price** is used whatever the tolerance or the current list says, and the other plans are
  chosen around it. In the United States, monthly is fixed at 5.99, though that keeps more than the
  tolerance allows. Savings and floors still bind it: at 3.99, yearly couldn't save 30%, and the country
  would have no prices. Nor would India, if the rupee fell so far that 499 kept less than 3 dollars.

Where savings leave a country without prices, the report lists its fixed prices, and then each other
plan's floor that's above the tolerance's minimum, since a wider tolerance won't lower that price:

    United States (USD)
      NO PRICES: within the tolerance, yearly can't save 30%
      At best, yearly at 40.49 saves 24% against 12 × monthly at 4.49
      monthly is fixed at 4.49
      yearly has a floor of 34.0000 USD

## How prices are chosen
What you keep is the price, less the tax in it, less the store's fee, divided by the rate. Python's
decimal module calculates it, in src/proceeds.py.

A country's prices *meet your constraints* if each has a permitted ending, none keeps less than its
floor, each is the price that you fixed or, if you fixed none, keeps an amount within the country's
tolerance of its target, and together they give every saving. Of all the sets of prices that do, it
takes the one that:

1. keeps your current prices, favoring the plans that you list first;
2. then has the smallest worst miss among its new prices, as a percentage of the target that's rounded
   up to four decimals, and not counting fixed prices;
3. then is nearest the target for each plan in turn, taking the cheaper price in a tie.

A price that has to change goes back toward its target, and not just inside the tolerance, so that
the next small swing needn't move it again. But it only goes as far as the savings allow, given the
prices that stay, and that can leave it near the edge.

## Limits
- A row that's lost from the current list can't be told from a new plan, and gets a price marked "new".
- Savings compare listed prices, without tax added at checkout. So 45.00 against 12 × 5.00 claims 25%,
  though it's 24.97% once 8.25% is added to each and rounded.
- A fixed price on a plan with no floor has no lower bound, so `"0.99"` typed for `"9.99"` is listed if
  the savings allow it.
- A region's level rises for a plan's floor even in a country where that plan's price is fixed.
- Only savings put plans in order, so a family plan can cost less than a monthly one.
- A currency code that isn't known gets two decimals, so YEN in place of JPY can give a price of 749.99.
- Leading zeros in an ending set no minimum price, so `"080"` permits 80 yen as well as 1080.
- The list is UTF-8 with no byte-order mark. Tell Excel so when you import it, or it may garble "×".
- The `claims` column is written afresh at each save, so keep your own notes out of it.

## What's proved, checked and tested
**Proved** of each country's prices, for every input:
- Every price has a permitted ending, and keeps at least its plan's floor, whether it's new, unchanged
  or fixed.
- A fixed price is listed exactly, or its country has no prices. What you keep of every other price is
  within its own country's tolerance of its own country's target.
- A region's level rises just as far as the floors need, and never past 100. Its targets are that
  percentage of each `keep`, rounded up.
- A plan shows each of its own savings and no other. The real saving between the listed prices is at
  least the one that you advertise.
- A claim is at least the saving that you advertise, and never more than the real one, whatever the step.
- A claim is the real saving rounded down to a multiple of your step, or the advertised saving if that's
  more. If you have no step or the saving is under it, it's rounded down to a whole percent.
- Current prices that meet your constraints are all kept. A price only changes if your constraints
  can't be met while keeping both it and the earlier plans' unchanged prices.
- Given the prices that stay, the new ones have the smallest worst miss, and are then the nearest for
  each plan in turn, as "How prices are chosen" says.
- Every change has a reason. Each reason, with its figures, is true of the old price beside the other
  plans' new ones. Where a fixed price replaces it, that's the only reason.
- A country is left without prices only if no set of prices meets your constraints. So long as Python
  answers rightly, deciding them never crashes or runs forever.

**Proved** of what's read, printed and saved:
- No plan, saving or country in your setup is left out, and no two plans or countries share a name.
- Each plan has the floor that you gave it. Each country has the region that it names, with that
  region's level and tolerance, and just the fixed prices that you gave it.
- The current prices are just those in the rows of your file, each for its own country and plan.
- The report has a section for each country, headed with any region and level. It has the claims and
  reasons that were decided for each plan, or else NO PRICES.
- Each section's table is made from the right prices and amounts kept, with just the fixed prices marked
  as fixed. Turning those into the table's lines is only tested.
- The report's last line counts each country once, and as unchanged only if all of its prices are.
- A saved list has one row for each plan in each country, and no others, with the same prices and
  claims as the report. That's as this program reads it back: in the file, a name that looks like a
  spreadsheet's formula gets an apostrophe, so `+Pro` is saved as `'+Pro`.
- A price is written with exactly its currency's number of decimals, and that text reads back as the
  same price.
- The list is the only file that's saved. It goes where `--out` says, after the report is printed, and
  only if every country has prices.
- Without `--current`, the list isn't saved over a file that has anything in it.
- With `--current`, such a file is only saved over if it's a price list with no text outside the five
  columns.

Those last two rules go by one look at the file before it's saved. So don't edit it during a run, or
send the report to it, since either may be overwritten without warning.

**Checked on every run:** nothing can be proved about Python, so each of its answers has to equal the
same calculation in whole numbers. If one didn't, the program would stop before it printed or saved
any price.

**Only tested,** which is where those proofs stop:
- Parsing the command line, the JSON and the CSV. The proofs start from the parsed fields and rows.
- Taking the home currency, rates, taxes, fees, step and the setup's own tolerance from your files.
- Which prices an ending's text permits, and how many decimals each currency has.
- The explanation after NO PRICES, with its lines for fixed prices and floors. The savings that it
  blames are checked by trying every combination.
- That runs with and without a step differ only in their claims. The code that decides a country's
  prices and reasons isn't given the step.
- That unused endings and columns of your own change no price or claim, and that a repeat of an option,
  or of a heading that's read, is refused.
- That `--out` can't name the setup or the rates.
- That `--out` may name an empty file, a draft, or a list whose extra columns have no heading or text.
- That a good setup isn't refused, and that a step that's out of range, or a floor that's more than its
  `keep`, is.
- Error messages and exit codes, and that a crash leaves the old list or the new one.

The search is also compared with trying every combination, for up to six plans, or four with regions,
floors and fixed prices. test/drift.py audits the built program's reports and lists for both examples,
with and without a step, through a year of drifting rates.
