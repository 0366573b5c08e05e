# Reviews

## 2027-01-09, at 88c5597

Unless they say otherwise, the examples have one site, wholly owned since 2020, one meter, a factor of
1, actual bills in kWh and the baseline 2023. The answers are from `GET /years/2025`.

### Bug: selling most of a building just after the year's end shows as a saving
**Input.** In both 2023 and 2025 the building uses 2,250 from January to March, 1,830 from April to
September and 3,220 from October to December. Each is billed so, except that the last bill runs from
2025-10-01 to 2026-03-31 and is for 3,276, as the building stands almost empty in 2026. The share is 10
from 2026-01-01. In a second run it's also 0 from 2026-04-01.

**Right answer.** No saving was measured, so the part that's sold shows none (rule 5, and SPEC.md's
"never"). `energy_use_kg` is no lower than -156.4, the kept tenth's, and in the second run it's 0.
README.md's Limits don't name this case.

**What it did.** Both runs give `energy_use_kg` -1,564 and `sold_kg` 0, with 0% estimated, no omission
and nothing overruled, and the report is published. The same sale a day earlier gives -156.4, and a
share of 0 from 2026-01-01 gives 0. NOTES.md's detailed rule names only a fall to 0 after the later
year, so here it clashes with rule 5.

### For the owner to decide
Each of these follows the written rules, and was seen on the built server. These are new:
- **A sale and a buy-back before the later year can show a saving.** The site uses 20 a day, is sold on
  2024-01-01 and is bought back on 2025-01-01. January to September 2023 is billed 5,460, October 2023
  to March 2024 7,320 (the buyer uses 60 a day), and 2025 7,300. Energy use is -1,840.
- **A purchase late in the year before needs no measuring,** though Limits names only 1 January. The
  site is first owned on 2024-12-01, and is empty for two months before. With 7,300 for 2023, and 7,920
  for October 2024 to December 2025, energy use is -974.452 at an unchanged 20 a day.
- **An owned site whose meters have all ended counts as 0, with no omission.** Bill 7,300 for 2023, give
  the meter a `last_day` of 2024-12-31, and post none to replace it. Energy use is -7,300, and the
  report is published. Such days also count as measuring a sale.
- **A bill dated from read to read loses a day if readings follow it.** Bill 620 for 2025-01-01 to
  2025-02-01, and read 620 on 2025-02-01 and 7,300 on 2026-01-01. The year is 7,280.625, with nothing
  overruled. With touching bills in place of the readings it's 7,300.
- **The largest report is about 50 MB, and not the 64 MiB in Limits.** One of 49 MB was published, and
  one of 54 MB got 413. That took 5,000 sites with control characters in their names.

README.md or NOTES.md already names these:
- Most site managers lose the market view that the last ticket gave them. One certificate for 1 kWh
  makes it 403, even if the only other site has no meters and was never owned.
- A year whose last bills never came, with a sale on 1 January, showed a saving of 1,380. A purchase on
  1 January, under a bill that has empty weeks, showed one of 1,469.608.
- A three-day bill that reaches a sale on 1 January moved a real saving of 730 into `sold_kg`.
- Use that moved between a sold site's two meters showed a rise of 6,060, with no change in the total.
- As in Limits' examples, a sale took `recalculated_kg` up to 5,450, and a larger share put 1,460 into
  market-based `factors_kg`.

### Tried, with nothing found
- 2,000 random companies against a separate model written from NOTES.md: each day's energy, seasonal
  estimates, market rates, each cause on both bases, managers' replies, and reports after later posts.
- Odd numbers, dates, text and queries. Strangers and wrong roles, a manager's page cursors, and retries
  with the same key, another body or another caller.
- Eight callers posting and publishing through a kill, which lost and doubled nothing. A second server
  on the same data, and a data file cut short, are both refused.
- 5,000 meters at the largest amounts. With 450,000 bills a year took 4 s, and with only estimated bills
  from 1990 and 2026, 14 s. One meter with 13,500 readings and 19,999 long bills took under 1 s.
