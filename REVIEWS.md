# Reviews

## 2027-01-08, at 54c6d1e
One small bug. No wrong price or claim was found.

### What was tried
All of it went through the built program.
- 1,000 random setups, with 3,708 countries in all, against a separate model that tries every
  combination in exact fractions. They mixed regions, floors, fixed prices, partial current lists and
  steps from 1 to 25. The prices, amounts kept, claims, headings, and lines for fixed prices and floors
  all agreed. A step changed only claims, and each of the 476 saved lists was unchanged when given back.
- Steps, amounts and rates at and past their limits, and repeated or misspelled fields and columns.
- Names with commas, quotes, formula signs, emoji and invisible characters, saved and read back.
- Files that are empty, doubled, cut short or not UTF-8, or have a byte-order mark or CRLF.
- `--out` through links and pipes, a full disk, a closed output, six runs at once, and an edit during a run.
- The decimals of every three-letter code, and 248 countries with 20 plans, which took 4 seconds.

### Bugs
1. **Endings that no country uses can stop the run.** It's minor, since nothing is lost or mispriced.
   - Input: example/markets.json with `"RUB": [90]` added to `endings`, and example/rates.csv. No
     country uses RUB.
   - Right answer: the usual report, and exit 0. NOTES.md says that endings that no country uses "have
     no effect, whatever they say, so long as the files are well-formed CSV and JSON".
   - What it did: exit 2 and no report, with `line 15: "endings.*[0], line 15": must be a string`, which
     gives the line twice and not the currency. `"RUB": null` and `"RUB": ".99"` are refused too, though
     `"RUB": ["junk"]` is accepted.

### For the owner to decide
Each of these was seen, and could hurt. None is counted as a bug, since it's documented or you could
fairly want it.

**Losing what you wrote**
- With `--current`, `--out` replaces any other file except the setup and the rates, even one that isn't
  a price list. So a mistyped name loses that file, with exit 0.
- That includes your real list, if it comes through a pipe. After `cat prices.csv |`, the options
  `--current /dev/stdin --out prices.csv` dropped a `notes` column without warning. With
  `--current prices.csv`, the same save is refused.
- A price that you save in the current list during a run is overwritten, if `--out` names that list. An
  edit from 39.99 to 38.99 went back to 39.99, with exit 0. That run had 248 countries. The first
  example's takes only a tenth of a second.
- A note in the `claims` column is dropped at the next save.

**A slip that becomes a price, with exit 0**
- A rates file that's cut inside its last number is believed. `EUR,0.88` cut to `EUR,0.8` moved Germany's
  monthly from 5.49 to 4.99, and the list was saved. The report never shows the rate that it used.
- A row that's lost from the current list is priced afresh. A good 43.99 became 41.99, marked "new".
- `YEN` in place of `JPY`, in both files, gave a price of 892.49.
- The ending `"080"` gave a price of 80 yen.
- With no floor, a yearly price fixed at `"0.99"` is listed with `Save 98%`. The ticket accepts this.

**Claims and targets**
- Where tax is added at checkout, 45.00 against 12 × 5.00 claims 25%. With 8.25% added to each and
  rounded, the buyer saves 24.97%.
- Advertising 32% with a step of 5 showed `Save 30%` for a real 33%. The ticket's nearest multiple would
  be 35%, which SPEC.md rules out. NOTES.md asks about both.
- A floor raises a region's level even where its plan's price is fixed. A floor of 30 on a fixed yearly
  took a country from 40% to 98%, so its monthly lost nearly all of the region's discount.

**Names in the saved list**
- A name that a spreadsheet would take for a formula gets an apostrophe, so `+Pro` is saved as `'+Pro`.
  This program reads it back rightly, but another one may not.

## 2027-01-08, second review, at eb54de9
Two more bugs. One can lose a list, but only if `--current` is given twice. The code hasn't changed
since the first review, so its bug and questions still stand.

### What was tried
All of it went through the built program, in places where the first review didn't look.
- The explanations after NO PRICES, against trying every combination, in 2,400 random countries, of
  which 1,830 had no prices. The savings blamed, "At best" percentages and neighboring prices all agreed.
- Both examples as rates moved 25% each way in steps of 0.25%, with a step back after each change. No
  price changed back. Narrower tolerances do worse, as below.
- 13,310 names made of formula signs, apostrophes, quotes and separators. All read back as themselves.
- Repeated options, columns with the same heading, stray rows, and rates in other notations.
- `--out` with redirected output, hard links, and paths with `..`, a last `/` or bytes that aren't UTF-8.
- Python killed during a run, which either finished or stopped with no report and no list. Also a
  missing main.foreign, a decoy decimal.py, an empty environment, a paused or killed run, and one core.
- 175 countries with 200 plans, which took 38 seconds, and with 20 plans and 900 endings, which took 4.

### Bugs
1. **With `--current` twice, the first list is ignored without warning, and can be saved over.**
   - Input: save the list for example/markets.json and example/rates.csv. Put Japan's three rows in
     japan.csv, with a filled `product_id` column, and the other rows in rest.csv, each under the
     headings. Copy the rates to rates.csv with `JPY,155`, and run:

         tmp/main example/markets.json rates.csv --current japan.csv --current rest.csv --out japan.csv

   - Right answer: exit 2, and no file changed. README.md says that the list "isn't saved over the file
     that `--current` names, if that has text outside the five columns", as does rule 10 in NOTES.md.
     Without `--current rest.csv`, this save is refused. Japan's 800, 6600 and 1480 also meet the
     constraints at 155, so by SPEC.md they stay.
   - What it did: exit 0 and no warning. Japan became 880, 6800 and 1500, marked "new", and japan.csv was
     replaced, so its prices and `product_id` column were lost. The first `--current` can even name a
     file that doesn't exist.
2. **A list with a second `claims` column can't be read.** It's minor, since nothing is lost or mispriced.
   - Input: the saved list for example/markets.json, with a sixth column that's also headed `claims`,
     given as `--current` with `--out draft.csv`.
   - Right answer: five countries unchanged, a saved draft, and exit 0. NOTES.md says that "`Claims` is a
     column of my own. So is a second `claims`", and that's the answer with `Claims`.
   - What it did: exit 2 and no report, with `two columns have the same name, on line 1`, which doesn't
     say which. The second `claims` is accepted if it has a space before it. Two columns headed `note`
     are refused too, even with no `--out`.

### For the owner to decide
As before, each of these was seen and could hurt, but is documented or could fairly be wanted.

**Banners and swings**
- A claim can fall with nothing to mark it. With the United States' monthly fixed at 4.99 in place of
  5.99, yearly's row says "unchanged", and its claim goes from 44% to 33%. The report shows only the new
  figure, so it's easy to leave up a banner that promises too much.
- A narrow tolerance lets a small swing move a price back and forth. In the first example with 5% below
  and 10% above, Kuwait's monthly goes to 1.750 at a rate of 0.319, and back to 1.500 at 0.315. At 0.316
  and 0.318 it has no prices, so no country's are saved.

**A slip that becomes a price, with exit 0**
- A rate that's upside down, `EUR,1.136` for `EUR,0.88`, moved Germany's monthly from 5.49 to 6.99.
- A tax that's written as a fraction, `0.19` for `19`, moved it to 4.49.

**Saving**
- If the report is redirected to the file that `--out` names, as in `--out x > x`, the list replaces it.
  The reasons for the changes are lost, with exit 0.
- Saving to one of a list's hard links leaves the other with the old prices.

**Refusals that may puzzle**
- The rate `2.62E+04` is refused as not "a number with at most 10 decimal places", though `3.06E-01` is
  accepted.
- In the current list, a line with just a space, or with too few commas, is refused for its number of
  cells. `,,,,` is passed over.
