# Reviews

## 2027-01-09, at 88c5597

Unless they say otherwise, the examples have one site, wholly owned since 2020, one meter, a factor of
1, actual bills in kWh and the baseline 2023. The answers are from `GET /years/2025`.

### Bug: selling most of a building just after the year's end shows as a saving
**Input.** In both 2023 and 2025 the building uses 2,250 from January to March, 1,830 from April to
September and 3,220 from October to December. Each is billed so, except that the last bill runs from
2025-10-01 to 2026-03-31 and is for 3,276, as the building stands almost empty in 2026. The share is 10
from 2026-01-01. In a second run it's also 0 from 2026-04-01.

**Right answer.** No saving was measured, so the part that's sold shows none (rule 5, and SPEC.md's
"never"). `energy_use_kg` is no lower than -156.4, the kept tenth's, and in the second run it's 0.
README.md's Limits don't name this case.

**What it did.** Both runs give `energy_use_kg` -1,564 and `sold_kg` 0, with 0% estimated, no omission
and nothing overruled, and the report is published. The same sale a day earlier gives -156.4, and a
share of 0 from 2026-01-01 gives 0. NOTES.md's detailed rule names only a fall to 0 after the later
year, so here it clashes with rule 5.

### For the owner to decide
Each of these follows the written rules, and was seen on the built server. These are new:
- **A sale and a buy-back before the later year can show a saving.** The site uses 20 a day, is sold on
  2024-01-01 and is bought back on 2025-01-01. January to September 2023 is billed 5,460, October 2023
  to March 2024 7,320 (the buyer uses 60 a day), and 2025 7,300. Energy use is -1,840.
- **A purchase late in the year before needs no measuring,** though Limits names only 1 January. The
  site is first owned on 2024-12-01, and is empty for two months before. With 7,300 for 2023, and 7,920
  for October 2024 to December 2025, energy use is -974.452 at an unchanged 20 a day.
- **An owned site whose meters have all ended counts as 0, with no omission.** Bill 7,300 for 2023, give
  the meter a `last_day` of 2024-12-31, and post none to replace it. Energy use is -7,300, and the
  report is published. Such days also count as measuring a sale.
- **A bill dated from read to read loses a day if readings follow it.** Bill 620 for 2025-01-01 to
  2025-02-01, and read 620 on 2025-02-01 and 7,300 on 2026-01-01. The year is 7,280.625, with nothing
  overruled. With touching bills in place of the readings it's 7,300.
- **The largest report is about 50 MB, and not the 64 MiB in Limits.** One of 49 MB was published, and
  one of 54 MB got 413. That took 5,000 sites with control characters in their names.

README.md or NOTES.md already names these:
- Most site managers lose the market view that the last ticket gave them. One certificate for 1 kWh
  makes it 403, even if the only other site has no meters and was never owned.
- A year whose last bills never came, with a sale on 1 January, showed a saving of 1,380. A purchase on
  1 January, under a bill that has empty weeks, showed one of 1,469.608.
- A three-day bill that reaches a sale on 1 January moved a real saving of 730 into `sold_kg`.
- Use that moved between a sold site's two meters showed a rise of 6,060, with no change in the total.
- As in Limits' examples, a sale took `recalculated_kg` up to 5,450, and a larger share put 1,460 into
  market-based `factors_kg`.

### Tried, with nothing found
- 2,000 random companies against a separate model written from NOTES.md: each day's energy, seasonal
  estimates, market rates, each cause on both bases, managers' replies, and reports after later posts.
- Odd numbers, dates, text and queries. Strangers and wrong roles, a manager's page cursors, and retries
  with the same key, another body or another caller.
- Eight callers posting and publishing through a kill, which lost and doubled nothing. A second server
  on the same data, and a data file cut short, are both refused.
- 5,000 meters at the largest amounts. With 450,000 bills a year took 4 s, and with only estimated bills
  from 1990 and 2026, 14 s. One meter with 13,500 readings and 19,999 long bills took under 1 s.

## 2027-01-09, at ba75c98

The examples are set up as in the review above, whose bug is still open.

### Bug: a gap is filled from the time after a partial sale, and shows as a saving
**Input.** The building uses 20 a day. Bill 7,300 for 2023, and 5,460 for January to September 2025.
The share is 10 from 2026-01-01. The building then stands almost empty, and 2026 is billed 365.

**Right answer.** 2025 is 7,300 kg, with no saving. NOTES.md samples days after a sale "only if there
are no others", and 2023 has those months. Rule 5 allows the sold part a saving only if it was measured.

**What it did.** October to December are estimated from 2026, at 1 a day. The year is 5,552 kg and
`energy_use_kg` is -1,748, with no omission, and the report is published. A share of 1 gives the same.
A share of 0, or no bill for 2026, gives 7,300 and no saving. Unlike in the bug above, no bill runs
across the sale, and the year's own total is wrong too.

### Bug: a large company's report is published, but can't be verified
**Input.** 2,500 wholly owned sites have two meters each, on one scope 2 supply with a certificate for
2024 and one for 2025. The baseline is 2024. Each meter is read daily from 2024-01-01 to 2026-01-01, as
smart meters are, and uses 20 a day. That's 732 readings a meter, of the 20,000 allowed. Publish 2025,
and ask for its verification.

**Right answer.** `is_reproduced` and `is_current` are true (rule 4). The input is within every limit.

**What it did.** Publishing got 201 in 23 s. Verifying got 504 after 30 s, all three times, on four
cores with no other caller, and after a restart too. A report published at 550 readings a meter also
got 504. One published at 183 verified in 18 s, but once the rest were posted it took 28 s or got 504,
so later records can put an old report out of reach. `GET /years/2025` took 19 to 24 s.

### For the owner to decide
Each of these follows the written rules, and was seen on the built server. These are new:
- **A report doesn't say how sound its baseline is.** With 14,600 billed for 2021, nothing for 2023 and
  7,300 for 2025, it shows a saving of 7,300 and 0% estimated, though the whole baseline is an estimate.
  Nor does it list the baseline's overruled bills. Bill 7,300 for each year, and 60,000 by mistake for
  June 2023, and it shows a saving of 52,700 with nothing overruled. Only `GET /years/2023` shows either.
- **A catch-up bill counts twice once readings displace the estimate before it.** The site uses 20 a
  day. January to June is an estimated bill of 1,810, and the actual bill for the rest makes that up, at
  5,490. The year is 7,300. Add true readings of 0 on 1 January and 3,620 on 1 July, and it's 9,110,
  with 0% estimated and nothing overruled.
- **A query that a route doesn't know is ignored,** though an unknown field in a body is 400. So
  `GET /years/2025?basis=market` has location-based totals, and `?revison=1` gives the current view.

README.md or NOTES.md already names these:
- A tariff can show as market-based energy use where the bills' lengths differ. Bill 3,650 for January
  to March 2023, 3,650 for the rest of it and 7,300 for 2025, with a tariff of 0 from 2023-04-01 on.
  Energy use is -1,850 market-based, and 0 location-based.
- With two like sites and certificates for 7,300 in each year, selling one put -3,650 into the other's
  market-based `factors_kg`. After a baseline on a tariff of 0, doubled use showed as no energy use.
- A certificate for 2025 with the name of one for 2023 took that out of the baseline, with no warning.
  Market-based `factors_kg` was -7,300, where nothing had changed.
- A bill of 73,000 for 2025, reissued as 7,320 with one more day at its start, still counts as 73,000.
  It's the corrected bill that's listed as overruled.
- Bills that touch and both charge for the shared day gave 7,320 for 7,300. Bills that share two days
  and charge for them once gave 7,260. Neither was listed.

### Tried, with nothing found
- Upgrades: 150 random companies went through builds of five earlier commits and then today's, posting
  and publishing under each. All 3,576 reports kept their bytes and were reproduced.
- 5,000 meters with eight years of monthly bills, scopes and up to 50,000 certificates: a year took
  about 5 s. Twelve statements, verifications and reports at once all succeeded, and held up no post
  for more than 0.1 s.
- Data reached through a link, files replaced while in use (posts get 503), and a file that can't grow
  (507, and every accepted post was kept). A revoked key's retry, and a repeated request for a key.
