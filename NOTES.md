# Notes

## Open questions
SPEC.md is a brief, so these were decided without the owner.
- **Which evidence is best where real bills and readings disagree?** Readings inside a bill's period
  win, then actual bills (the shorter first), then readings that cross a bill's edge. A reissued bill
  replaces one for the same days, but not shorter ones: those have to be withdrawn.
- **How is the baseline recalculated for a sale in mid-year?** Day by day: a site sold on 1 July
  stays in the baseline for January to June. Every change of share counts, with no threshold.
- **Should a long bill be shaped by season?** It's spread evenly. So if part of a site is sold in
  mid-year, or a sold site's gaps are filled from a yearly bill, some of the seasons' effect can
  show as energy use. Monthly evidence avoids that.
- **Is a leap day a change in energy use?** Here it is. Nothing is adjusted for it, or for weather.
- **Are other units or financial years needed?** Energy is posted in kWh, so gas volumes have to be
  converted first. Years are calendar years, and one server holds one company.

## Rules that must always hold
1. A bill spread across months keeps its exact total.
2. No meter's day is counted twice.
3. Real readings always displace estimates in the current view.
4. A published report never changes, and can be worked out again from its sources.
5. Selling a building never appears as an efficiency gain.
6. The causes given for a change add up to exactly that change.
7. People post only what their role allows, and a site manager reaches only their own sites.

## Other rules
Evidence
- Bills and readings give the whole meter's use, whoever owns the site. They can't be in the future.
- Where better evidence has some of an actual bill's days, the rest share what's left of its total,
  or get 0 if nothing is. The same goes for the days between two readings.
- Estimated bills rank last, and keep their daily rate on the days that are left to them.
- Energy is spread evenly in whole watt-hours, and the earliest days get the remainder.
- Evidence whose days don't add up to it is a discrepancy in the meter's view. That doesn't stop a
  report.
- A reading, or a withdrawal, that would make a meter run backward is refused.

Gaps
- A gap gets the meter's measured daily average for the same month, or failing that for the month and
  its neighbors. Either needs 14 measured days, from the nearest year, or the earlier of two.
- Failing those, any measured days within six months are used, again from the nearest year, and last
  of all estimated bills.
- Days after a sale, or outside the meter's service, are sampled only if there are no others.
- Gaps are filled only in a meter's service, which by default is all time. A bought building's meter
  should have no `first_day`, or it counts as newly built, and so as growth in energy use.
- The days still to come in a year are gaps, so its view is a projection.

Figures
- Each meter's day is rounded to a gram, and totals are plain sums. So a meter's year can differ from
  its energy times its factor by up to 183 g. `estimated_percent` is a share of the emissions.
- A share or a factor holds until the next one. Before its first share, a site isn't owned.
- A change is split by ownership first, then energy use at the old factors, then factors. A switch of
  fuel is energy use.
- Where one bill or pair of readings, in either year, runs across the date on which a site is wholly
  sold, a fall on its days is put down to the sale.
- A site with no share, an owned meter with no evidence and energy with no factor count as 0, and are
  listed as omissions. So are those that the recalculated baseline needs.

Records and reports
- Posting a site, a meter or the baseline again corrects it for all dates, but can't move a meter to
  another site. A reading, a share or a factor corrects one for the same date.
- Withdrawing a correction brings back what it corrected. A withdrawal can't be withdrawn, and nor
  can a site or a meter that other records need.
- A year is published once it's over (in UTC) and has no omissions. Publishing it again adds a report.
- A release that changes the method or a statement's fields leaves old reports as they are, but they
  then fail verification, unless it keeps the old method for them.
- Limits: dates from 1990 to 2099, a billion kWh, 5 kg a kWh, 2,000 days in a bill, 5,000 meters, and
  20,000 records of one type about one thing.
