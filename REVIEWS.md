# Reviews

## 2027-01-08, at 54c6d1e
One small bug. No wrong price or claim was found.

### What was tried
All of it went through the built program.
- 1,000 random setups, with 3,708 countries in all, against a separate model that tries every
  combination in exact fractions. They mixed regions, floors, fixed prices, partial current lists and
  steps from 1 to 25. The prices, amounts kept, claims, headings, and lines for fixed prices and floors
  all agreed. A step changed only claims, and each of the 476 saved lists was unchanged when given back.
- Steps, amounts and rates at and past their limits, and repeated or misspelled fields and columns.
- Names with commas, quotes, formula signs, emoji and invisible characters, saved and read back.
- Files that are empty, doubled, cut short or not UTF-8, or have a byte-order mark or CRLF.
- `--out` through links and pipes, a full disk, a closed output, six runs at once, and an edit during a run.
- The decimals of every three-letter code, and 248 countries with 20 plans, which took 4 seconds.

### Bugs
1. **Endings that no country uses can stop the run.** It's minor, since nothing is lost or mispriced.
   - Input: example/markets.json with `"RUB": [90]` added to `endings`, and example/rates.csv. No
     country uses RUB.
   - Right answer: the usual report, and exit 0. NOTES.md says that endings that no country uses "have
     no effect, whatever they say, so long as the files are well-formed CSV and JSON".
   - What it did: exit 2 and no report, with `line 15: "endings.*[0], line 15": must be a string`, which
     gives the line twice and not the currency. `"RUB": null` and `"RUB": ".99"` are refused too, though
     `"RUB": ["junk"]` is accepted.

### For the owner to decide
Each of these was seen, and could hurt. None is counted as a bug, since it's documented or you could
fairly want it.

**Losing what you wrote**
- With `--current`, `--out` replaces any other file except the setup and the rates, even one that isn't
  a price list. So a mistyped name loses that file, with exit 0.
- That includes your real list, if it comes through a pipe. After `cat prices.csv |`, the options
  `--current /dev/stdin --out prices.csv` dropped a `notes` column without warning. With
  `--current prices.csv`, the same save is refused.
- A price that you save in the current list during a run is overwritten, if `--out` names that list. An
  edit from 39.99 to 38.99 went back to 39.99, with exit 0. That run had 248 countries. The first
  example's takes only a tenth of a second.
- A note in the `claims` column is dropped at the next save.

**A slip that becomes a price, with exit 0**
- A rates file that's cut inside its last number is believed. `EUR,0.88` cut to `EUR,0.8` moved Germany's
  monthly from 5.49 to 4.99, and the list was saved. The report never shows the rate that it used.
- A row that's lost from the current list is priced afresh. A good 43.99 became 41.99, marked "new".
- `YEN` in place of `JPY`, in both files, gave a price of 892.49.
- The ending `"080"` gave a price of 80 yen.
- With no floor, a yearly price fixed at `"0.99"` is listed with `Save 98%`. The ticket accepts this.

**Claims and targets**
- Where tax is added at checkout, 45.00 against 12 × 5.00 claims 25%. With 8.25% added to each and
  rounded, the buyer saves 24.97%.
- Advertising 32% with a step of 5 showed `Save 30%` for a real 33%. The ticket's nearest multiple would
  be 35%, which SPEC.md rules out. NOTES.md asks about both.
- A floor raises a region's level even where its plan's price is fixed. A floor of 30 on a fixed yearly
  took a country from 40% to 98%, so its monthly lost nearly all of the region's discount.

**Names in the saved list**
- A name that a spreadsheet would take for a formula gets an apostrophe, so `+Pro` is saved as `'+Pro`.
  This program reads it back rightly, but another one may not.
