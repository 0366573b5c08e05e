# Notes

## Open questions
None.

## Rules that must always hold
1. A bill spread across months keeps its exact total. Bills that only touch, with no other evidence on
   their days, each keep theirs, and none of their days is left out.
2. No meter's day is counted twice.
3. Real readings always displace estimates in the current view.
4. A published report never changes, and can be worked out again from its sources, even if an earlier
   release published it.
5. Selling a building never appears as an efficiency gain. The part that's sold shows one only if a
   saving before the sale was measured. A site that's gone by the year's end shows no saving on any
   meter, unless all of its meters measured its sales and purchases. Where a year depends on use after a
   later sale, whole or partial, the part that's sold shows no saving.
6. The causes given for a change add up to exactly that change, and `sold_kg` is never above 0.
7. People post only what their role allows, and a site manager reaches only their own sites.
8. In a year's emissions, certificates never cover more energy than they're for, nor any that a tariff
   covers. This doesn't limit `recalculated_kg`.
9. When every meter has a scope, scope 1 and location-based scope 2 add up to exactly the company's kg,
   and to each cause of its change.
10. Where no day's use changed, no tariff, certificate or sale shows as energy use.
11. Any figure that a site manager is shown is the one that an analyst is shown for the same meter,
    year, basis and revision.
12. No year is published in which an owned site counts as 0 just because its meters have ended.

## Other rules
Evidence
- Energy is in kWh, years are calendar years, and a server holds one company.
- Two of a meter's bills *touch* if neither is withdrawn, each is posted for three days or more, and
  one's `last_day` is the other's `first_day`. The earlier is then taken to end the day before. But if
  it's actual and the later is estimated, the later is taken to start the day after instead. Each
  keeps its whole total, every other rule uses its shortened dates, and its record stays as posted.
- Readings inside a bill's period rank first, then actual bills (the shorter first), then readings
  that cross a bill's edge. A reissued bill replaces one for the same days, but not shorter ones.
- Bills and readings give the whole meter's use, whoever owns the site. They can't be in the future.
- Where better evidence has some of an actual bill's days, the rest share what's left of its total,
  or get 0 if nothing is. The same goes for the days between two readings.
- Estimated bills rank last, and keep their daily rate on the days that are left to them.
- Energy is spread evenly in whole watt-hours, however long the bill, and the earliest days get the
  remainder.
- Evidence whose days don't add up to it is a discrepancy in the meter's view, but an estimated bill is
  one only if some day of it is taken from readings. The year's statement lists them all: a meter's
  actual bills before its estimated ones, and the readings by meter and then by date. They don't stop a
  report.
- A reading, or a withdrawal, that would make a meter run backward is refused.

Gaps
- A gap gets the meter's measured daily average for the same month, or failing that for the month and
  its neighbors. Either needs 14 measured days, from the nearest year, or the earlier of two.
- Failing those, any measured days within six months are used, again from the nearest year, and last
  of all estimated bills.
- Each of those four steps is first tried, over all years, without the days from the site's next fall
  in share on. That's its first fall dated after the first day of the gap's month. Failing that, the
  step is tried with those days, before going to the next.
- Days after a whole sale, or outside the meter's service, are sampled only if there are no others, and
  then without regard to the next fall.
- Gaps are filled only in a meter's service, which by default is all time. A bought building's meter
  should have no `first_day`, or it counts as newly built, and so as growth in energy use.
- The days still to come in a year are gaps, so its view is a projection.

Figures
- Each meter's day is rounded to a gram, and totals are plain sums. So a meter's year can differ from
  its energy times its factor by up to 183 g. `estimated_percent` is a share of the emissions.
- A share or a factor holds until the next one. Before its first share, a site isn't owned.
- A change is split by ownership first, then energy use at the old factors, then factors. A switch of
  fuel is energy use, and so is a leap day. Nothing is adjusted for weather.
- The baseline is recalculated day by day, for every change of share: a site sold on 1 July stays in
  it for January to June.
- A site with no share, an owned meter with no evidence and energy with no factor count as 0, and are
  listed as omissions. So are those that the recalculated baseline needs.
- A site with no meters is an omission if it has no share, or is owned on any day of the year or of
  the earlier year that it's compared with. So is a site that's owned on such a day, if that's after the
  `last_day` of any of its meters, and none of them is in service or has evidence on it. All these sites
  come last, once each and in order of site, with the year that was asked for.

Sales and purchases, wherever two years are compared
- A *sale* is any fall in the site's share dated from 2 January to 31 December of the later year, and
  a *purchase* is any such rise.
- A meter *measures* a sale if, in both years, each day from 1 January to the day before it is out of
  service, or is taken from an actual bill or a pair of readings that lies wholly within those dates.
  For a purchase, the dates run from its own to 31 December. A day that has evidence goes by that
  evidence, even outside the meter's service.
- In a leap year, the day before 1 March is 29 February, whichever year the deal is in. In any other,
  a purchase on 29 February is measured from 1 March.
- Unless every meter of the site measures every sale and purchase, each meter's energy use is judged,
  on every day, only on the site's lowest share in the later year.
- A fall in share after the later year *counts* if a day of either year, on any of the site's meters,
  *depends on* a bill (actual or estimated) or a pair of readings that reaches the date of the fall, or
  comes after it. Energy use is then judged on no more than the lowest share that such a fall leaves.
- A day depends on the evidence that it's taken or estimated from. An actual bill or a pair of readings
  depends in turn on any evidence that has some of its days.
- The rest of the change in use, up or down, goes into `recalculated_kg`. It's in `sold_kg` if such a
  later fall counts, or if the share fell on any date from 2 January of the earlier year to
  31 December of the later. Otherwise it's in `bought_kg`.
- If a meter's `sold_kg` for the year would be above 0, it's 0, and the excess is energy use.

Scopes
- A meter has its supply's scope. A statement or a comparison has `scopes` just while some supply has
  one, even a supply with no meters. Every figure outside `scopes` is location-based.
- While it does, each meter whose supply has no scope is an omission, owned or not, with the year that
  was asked for. These come after all others, in the statement's order of meters.
- A scope's figures have only its own meters and their sites. A sale or a purchase is still judged on
  all of a site's meters.
- A scope 2 meter's *market rate* on a day is that of the latest posted tariff that covers it.
  Otherwise it's the residual of the day's factor, or the factor itself if it has none. A tariff doesn't
  make up for a missing factor, which is still an omission.
- A day of a scope 2 meter is *eligible* if it has no tariff and the site is owned on it. E is the
  company's part of the energy on a supply's eligible days in a year, over all sites, counted as a
  statement's `kwh` is. C is that supply's certificates for that year. Each eligible day's rate is
  multiplied by (E − C) / E and rounded up to six decimals. It's unchanged if E is 0, and otherwise 0
  if C exceeds E. Unused certificates never carry over.
- Outside scope 2, tariffs and residuals do nothing, and certificates are listed as wholly unused.
- Market-based figures follow all the other rules, with each year's own market rates in place of its
  factors. So a new tariff or certificate shows in `factors_kg`, and a larger share is recalculated at
  the baseline's rate after certificates.
- A site manager gets the market view of their own meters, and 404 for any other. But it's 403 if, at
  that revision, the supply's C for the year is above 0, the meter has an eligible day in it whose rate
  before certificates is above 0, and the company has a site that isn't on their key. That's so even if
  no other site uses the supply, or the refusal would tell them whether one does. Rules 7 and 11 have no
  exception for it.

Records and reports
- Posting a site, a meter, a supply or the baseline again corrects it for all dates, but can't move a
  meter to another site. A reading, a share or a factor corrects one for the same date. A certificate
  corrects one of the same name, whatever its supply or year.
- Tariffs and certificates may be in the future, and a tariff may be of any length. It needs its meter,
  as a bill does. Of supplies, tariffs and certificates, a site manager reads only their own sites'
  tariffs.
- A record belongs to the site that it was posted for, even if its meter's name is later used at
  another. No other site's manager can read it or ask to withdraw it.
- Withdrawing a correction brings back what it corrected. A withdrawal can't be withdrawn, and nor
  can a site or a meter that other records need.
- A year is published once it's over (in UTC) and has no omissions. Publishing it again adds a report.
- The `/years` routes, at every revision, and new reports use today's method. A report is reproduced
  by the method that it was published with, and is current just when today's records and method give
  the same statement, apart from its revision and from an empty `overruled_readings` that an earlier
  release didn't have.
- Limits: dates from 1990 to 2099, a billion kWh, 5 kg a kWh, 2,000 days in a bill, 5,000 meters, and
  20,000 records of one type about one thing, withdrawn or not.
