# Regional Price Ladders
This command is for a developer who sells an app's plans, such as monthly, yearly and family, in many
countries. You tell it what you'd like to keep of each sale, and give it your taxes, store fees and
exchange rates. It chooses natural-looking local prices that preserve the savings that you advertise
between plans, and it leaves your prices alone through small swings in the rates.

## Running it
Building needs Stet, Python 3.11 or later and a C compiler. The program needs the folder main.foreign,
which is built beside it. Run these from the project's top folder:

    stet build
    rm -f tmp/prices.csv
    tmp/main example/setup.json example/rates.csv --out tmp/prices.csv

That prices three plans in thirty currencies, prints a report, and saves the price list. The example's
rates, taxes and fees are only illustrations. When the rates move, give it the list that's on sale. Here
the yen falls from 150 to 160 to the dollar:

    sed 's/JPY,150/JPY,160/' example/rates.csv > tmp/rates.csv
    tmp/main example/setup.json tmp/rates.csv --current tmp/prices.csv

The report gives each country's prices and what you'd keep of them. Under those come its *claims*, which
are the savings that you can display there, and the reasons for any changes. This is Japan's part:

    Japan (JPY)
      monthly   880  keeps   4.2500 USD  was 800
      yearly   6600  keeps  31.8750 USD  unchanged
      family   1480  keeps   7.1437 USD  unchanged
      Claim for yearly: Save 37% compared with 12 × monthly
      Claim for family: Save 57% compared with 4 × monthly
      Why monthly changed: 800 keeps 3.8625 USD, under the minimum of 3.9100 USD

Nothing is saved without `--out`, which replaces its file whole or not at all. It may name the current
list, but not the setup or the rates, and neither option may be given twice. So that your files aren't
lost, one that has anything in it is only replaced, by whatever path or link, if all of these hold:
- You gave `--current`. To start afresh, delete the file.
- It's a price list, which is CSV with the headings `country`, `plan`, `currency` and `price` in any
  order. Its rows needn't match your setup, so an old draft will do.
- It has no text outside the price list's five columns. If it has, save under another name.

The file is looked at once, before it's saved. So don't edit it during a run, or send the report to it,
as in `--out x > x`, since the list may then overwrite your edit or the report without warning.

| Exit code | Meaning |
|-|-|
| 0 | Every country has prices. |
| 1 | In some country no prices meet your constraints. The report says why, and nothing is saved. |
| 2 | An option or a file is wrong, or `--out` is refused. There's no report, and no file is changed. |
| 3 | The report or the price list couldn't be written. |

## Your files
**The setup** is JSON. Start from [example/setup.json](example/setup.json).

| Field | Meaning |
|-|-|
| `home_currency` | The currency that you're paid in. |
| `store_fee_percent` | The store's share of a price without its tax. A country can have its own. |
| `tolerance` | How far what you keep may be from its target: `below_percent` and `above_percent`. A wider tolerance means fewer changes. |
| `plans` | Each has a `name`, the target that you'd like to `keep` of a sale in your home currency, and any `savings` or `floor`. |
| `savings` | `{"percent": 30, "times": 12, "versus": "monthly"}` means at least 30% less than 12 × monthly. `versus` is a plan that's listed earlier. |
| `floor` | The least that you'll keep of a sale anywhere, in your home currency. It's above zero, no more than `keep`, and has up to four decimals. |
| `regions` | Optional. Each has a `name`, a `level_percent` that's a whole number from 1 to 200, and may have its own `tolerance`. |
| `claim_step_percent` | Optional, and a whole number from 1 to 25. Claims show multiples of it, in place of whole percents. |
| `endings` | The permitted endings for each currency, such as `".99"` or `"9.99"`. One with no point is a whole amount's, so `"99"` permits 499 yen or 499.00 rupees. |
| `countries` | Each has a `name`, a `currency` and a `tax_percent`. Add `"tax_in_price": false` where the tax is added at checkout. It may name its `region`, and have `fixed` prices. |
| `fixed` | `{"monthly": "199"}` sets that plan's price in the country. It's text, written as in the price list, with a permitted ending. |

**A step** gives you fewer banners to make. At 5, the first example's thirteen percentages become four.
Each claim shows the real saving rounded down to a multiple of the step, so 32% and 34% both read
`Save 30%`. If that multiple is under the saving that you advertise, your own figure takes its place, so
with 32% advertised they both read `Save 32%`. A saving that's under the step keeps its whole percent, so
4% stays 4%. The step changes no price, and no percentage in `Why … changed` or after NO PRICES.

**The rates** are CSV, with the columns `currency` and `rate`. A rate is how much of that currency one
unit of your home currency buys, with up to ten decimals.

**The price list** is CSV, with the columns `country`, `plan`, `currency`, `price` and `claims`.
`--current` needs only the first four, and a plan that has no row gets a new price.

Both may have columns of your own, even ones that share a heading. But a repeat of a heading that's read,
such as `price` or `rate`, is refused.

## Pricing each market on its own terms
[example/markets.json](example/markets.json) uses regions, floors and fixed prices:

    tmp/main example/markets.json example/rates.csv

This is India's part of its report:

    India (INR), emerging at 55% (raised from 40%)
      monthly   299.00  keeps   2.4419 USD  new
      yearly   2299.00  keeps  18.7761 USD  new
      family    499.00  keeps   4.0753 USD  new, fixed
      Claim for yearly: Save 35% compared with 12 × monthly
      Claim for family: Save 58% compared with 4 × monthly

- **A region** makes each plan's target a percentage of its `keep`, rounded up to four decimals.
  Switzerland is premium, at 120%, so its monthly target is 5.10 dollars. Japan has no region, and aims
  for 4.25. India and Brazil are emerging, which also has a wider tolerance than the setup's.
- **A floor** raises a level that's under 100 until every target is at least 10% above its floor, but
  never past 100. At 40%, yearly's target would be 13.60, against a floor of 17. It reaches 18.70 at
  55%, so all three plans rise to 55%. The tolerance would then let yearly keep as little as 15.895, so
  the floor takes that minimum's place.
- **A fixed price** is used whatever the tolerance or the current list says, and the other plans are
  chosen around it. In the United States, monthly is fixed at 5.99, though that keeps more than the
  tolerance allows. Savings and floors still bind it: at 3.99, yearly couldn't save 30%, and the country
  would have no prices. Nor would India, if the rupee fell so far that 499 kept less than 3 dollars.

Where savings leave a country without prices, the report lists its fixed prices, and then each other
plan's floor that's above the tolerance's minimum, since a wider tolerance won't lower that price:

    United States (USD)
      NO PRICES: within the tolerance, yearly can't save 30%
      At best, yearly at 40.49 saves 24% against 12 × monthly at 4.49
      monthly is fixed at 4.49
      yearly has a floor of 34.0000 USD

## How prices are chosen
What you keep is the price, less the tax in it, less the store's fee, divided by the rate. Python's
decimal module calculates it, in src/proceeds.py.

A country's prices *meet your constraints* if each has a permitted ending, none keeps less than its
floor, each is the price that you fixed or, if you fixed none, keeps an amount within the country's
tolerance of its target, and together they give every saving. Of all the sets of prices that do, it
takes the one that:

1. keeps your current prices, favoring the plans that you list first;
2. then has the smallest worst miss among its new prices, as a percentage of the target that's rounded
   up to four decimals, and not counting fixed prices;
3. then is nearest the target for each plan in turn, taking the cheaper price in a tie.

A price that has to change goes back toward its target, and not just inside the tolerance, so that
the next small swing needn't move it again. But it only goes as far as the savings allow, given the
prices that stay, and that can leave it near the edge.

## Limits
**Some slips are believed,** and become prices without any warning.
- A rate that's upside down or cut short is believed, and so is a tax of 0.19 that was meant as 19.
- A row that's lost from the current list can't be told from a new plan, and gets a price marked "new".
- A fixed price on a plan with no floor has no lower bound, so `"0.99"` typed for `"9.99"` is listed if
  the savings allow it.
- A currency code that isn't known gets two decimals, so YEN in place of JPY can give a price of 749.99.
- Leading zeros in an ending set no minimum price, so `"080"` permits 80 yen as well as 1080.

**Some prices and claims may surprise you.**
- A claim can fall while its plan's row says "unchanged", as yearly's does when monthly gets cheaper.
  So check your banners after any change.
- A narrow tolerance can let a price swing back and forth as the rate moves.
- Savings compare listed prices, without tax added at checkout. So 45.00 against 12 × 5.00 claims 25%,
  though it's 24.97% once 8.25% is added to each and rounded.
- A region's level rises for a plan's floor even in a country where that plan's price is fixed.
- Only savings put plans in order, so a family plan can cost less than a monthly one.

**The files need some care.**
- A rate that's written as `1.5E+02`, or is above about 922 million, is refused with a message about
  decimal places.
- Saving to one hard link leaves the others with the old list.
- The list is UTF-8 with no byte-order mark. Tell Excel so when you import it, or it may garble "×".
- The `claims` column is written afresh at each save, so keep your own notes out of it.

## What's proved and what's only tested
Stet's prover has shown that these hold for every input:
- **Your setup is followed.** No plan, saving or country is left out, and no two plans or countries share
  a name. Each plan has its own floor, and each country has its own fixed prices and its region's level
  and tolerance. A region's targets are its percentage of each `keep`, and its level rises just as far as
  the floors need, but never past 100. The current prices are just those in your file's rows.
- **The prices meet your constraints.** Each has a permitted ending, keeps at least its floor, and is the
  one that you fixed or else is within the tolerance, and together they give every saving. A country is
  left without prices only if no set of prices can do that.
- **They are the best prices that do,** by the three steps in "How prices are chosen". So current prices
  that meet your constraints all stay.
- **Every claim is true.** A plan shows each of its own savings and no other. The figure is at least the
  one that you advertise, is never more than the real saving, and is rounded down as "A step" says, or
  to a whole percent if you have none.
- **Every change has a true reason.** Each reason, with its figures, holds of the old price beside the
  other plans' new ones. Where a fixed price replaces it, that's the only reason.
- **The report and the list say what was decided.** The report gives each country's region and level,
  and then its prices, amounts kept, claims and reasons, or else NO PRICES. It marks just the fixed prices
  as fixed, and its last line counts the countries rightly. The list has one row for each plan in each
  country, with the same prices and claims. A price has exactly its currency's number of decimals, and
  reads back as the same price. That's as this program reads the list: a name that looks like a
  spreadsheet's formula gets an apostrophe in the file, so `+Pro` is saved as `'+Pro`.
- **Only the list is saved.** It goes where `--out` says, after the report is printed, and only if every
  country has prices. A file that has anything in it when it's looked at is only replaced on the three
  conditions in "Running it".

Nothing can be proved about Python, so each of its answers is **checked on every run** against the same
calculation in whole numbers. If they differed, the program would stop before it printed or saved any
price. So long as Python answers rightly, it's proved that deciding prices never crashes or runs forever.

The rest is **only tested:**
- **The proofs start from parsed fields and rows.** Tests cover parsing the command line, the JSON and
  the CSV, and taking the home currency, rates, taxes, fees, step and the setup's own tolerance from
  them. They also cover which prices an ending's text permits, and each currency's decimals.
- **Tests show what's accepted and what's refused,** with its message and exit code. That includes good
  setups, values that are out of range, repeated options and headings, and an `--out` that names an
  empty file, a draft, the setup or the rates.
- **Tests show that some things have no effect.** Unused rates and endings, and columns of your own,
  change no price or claim. A step changes only claims, and the code that chooses prices isn't given it.
- **Two parts of the report aren't proved.** They are the layout of each table's lines, and the
  explanation after NO PRICES. The savings that it blames are checked by trying every combination.
- **A crash leaves the old list or the new one,** in tests that fail at each step of saving.

The search is also compared with trying every combination, for up to six plans, or four with regions,
floors and fixed prices. test/drift.py audits the built program's reports and lists for both examples,
with and without a step, through a year of drifting rates.

## Changing the program
A change has to pass `stet prove --thorough`, and then `stet test --thorough --scripts`. NOTES.md has the
rules that it must keep. Start reading at `run` in src/main.stet, which goes through these steps:
1. setup.stet, rates.stet and current_list.stet read your files.
2. decision.stet decides each country. It calls search.stet, which finds the prices that best.stet
   defines, or else one of the obstacles in obstacles.stet.
3. replacing.stet judges whether the file that `--out` names may be replaced.
4. report.stet and price_list.stet write the outcome, and claims.stet gives both their figures.

Each module's tests are beside it. Those that run the whole command are in src/main.tests and, by
subject, in src/scenes/. They all make their setups with src/samples.tests.
