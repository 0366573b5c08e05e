# Notes

## Open questions
None.

## Rules that must always hold
1. A bill spread across months keeps its exact total. Bills that only touch, with no other evidence on
   their days, each keep theirs, and none of their days is left out.
2. No meter's day is counted twice.
3. Real readings always displace estimates in the current view.
4. A published report never changes, and can be worked out again from its sources, even if an earlier
   release published it.
5. Selling a building never appears as an efficiency gain. The part that's sold shows one only if a
   saving before the sale was measured. A site that's gone by the year's end shows no saving on any
   meter, unless all of its meters measured its sales and purchases. Where a year depends on use after a
   later sale, whole or partial, the part that's sold shows no saving.
6. The causes given for a change add up to exactly that change, and `sold_kg` is never above 0.
7. People post only what their role allows, and a site manager reaches only their own sites.
8. In a year's emissions, certificates never cover more energy than they're for, nor any that a tariff
   covers.
9. When every meter has a scope, scope 1 and location-based scope 2 add up to exactly the company's kg,
   and to each cause of its change.
10. Where no day's use changed, no tariff, certificate or sale shows as energy use.
11. Any figure that a site manager is shown is the one that an analyst is shown for the same meter,
    year, basis and revision.
12. No year is published in which an owned site counts as 0 just because its meters have ended.

## Other rules
Evidence
- Bills and readings give the whole meter's use, whoever owns the site. They can't be in the future.
- Two of a meter's bills *touch* if neither is withdrawn, each is posted for three days or more, and
  one's `last_day` is the other's `first_day`. The earlier is then taken to end the day before. But if
  it's actual and the later is estimated, the later is taken to start the day after instead. Every other
  rule uses the shortened dates, and the records stay as posted.
- Readings inside a bill's period rank first, then actual bills (the shorter first), then readings that
  cross a bill's edge, and last estimated bills. A reissued bill replaces one for the same days.
- Energy is spread evenly in whole watt-hours, and the earliest days get the remainder. Where better
  evidence has some of the days, the rest share what's left of an actual bill or a pair of readings, or
  get 0 if nothing is. An estimated bill keeps its daily rate.
- Evidence whose days don't add up to it is a discrepancy in the meter's view, but an estimated bill is
  one only if some day of it is taken from readings. The year's statement lists them all as overruled: a
  meter's actual bills before its estimated ones, and the readings by meter and then by date. They don't
  stop a report.

Shares
- A share or a factor holds until the next one. Before its first share, a site isn't owned.
- A *deal* is a change in a site's share. It's a *sale* if the share falls, a *whole sale* if it falls to
  0, and a *purchase* if it rises. A year's own deals are those from 2 January to 31 December.

Gaps
- Gaps are filled only in a meter's service, which by default is all time. The days still to come in a
  year are gaps, so its view is a projection.
- A gap gets the meter's daily average from the first of four steps that any year allows: 14 or more
  measured days in the same month, as many in the month and its neighbors, any measured days within six
  months, and estimated bills. Each step takes the nearest year, or the earlier of two.
- Each step is first tried without the days from the site's next sale on, and then with them. That's its
  first sale after the first day of the gap's month.
- Days after a whole sale, or outside the meter's service, are sampled only if there are no others, and
  then without regard to the next sale.

Figures
- Each meter's day is rounded to a gram, and totals are plain sums. So a meter's year can differ from
  its energy times its factor by up to 183 g. `estimated_percent` is a share of the emissions.
- A change is split by ownership first, then energy use at the old factors, then factors. A switch of
  fuel is energy use, and so is a leap day. Nothing is adjusted for weather.
- The baseline is recalculated day by day, for every deal: a site sold on 1 July stays in it for January
  to June.

Omissions, in the order that they're listed. The last two kinds have the year that was asked for.
- A meter counts as 0, and is an omission, if its site has no share, or if it's owned and has no evidence
  or no factor for its energy. The earlier year of a comparison needs those on each date that's owned in
  either year. A statement lists its own year's first. A comparison goes meter by meter, and starts with
  what's missing latest in the year.
- A site lacks a meter if it has no meters and no share. It also does if it's owned on a day of either
  year and has no meters, or that day is after the `last_day` of one, and none is in service or has
  evidence on it. These are listed once each, in order of site.
- While any supply has a scope, each meter whose supply has none is an omission, owned or not. These are
  in the statement's order of meters.

Deals, wherever two years are compared
- A meter *measures* a sale if, in both years, each day from 1 January to the day before it is taken from
  an actual bill or a pair of readings that lies wholly within those dates, or is out of service and has
  no evidence. For a purchase, the dates run from its own to 31 December. A year is cut at the deal's
  month and day, or at 1 March if it has no such day.
- Unless every meter of the site measures each of the later year's own deals, each meter's energy use is
  judged, on every day, only on the site's lowest share in that year.
- A sale after the later year *counts* if a day of either year, on any of the site's meters, *depends on*
  evidence that reaches the date of the sale, or comes after it. Energy use is then judged on no more
  than the lowest share that such a sale leaves. A day depends on the evidence that it's taken or
  estimated from, and an actual bill or a pair of readings on any evidence that has some of its days.
- The rest of the change in use, up or down, goes into `recalculated_kg`. It's in `sold_kg` if a later
  sale counts, or if there's a sale from 2 January of the earlier year to 31 December of the later.
  Otherwise it's in `bought_kg`. If a meter's `sold_kg` would be above 0, the excess is energy use.

Scopes
- A meter has its supply's scope. A scope's figures have only its own meters and their sites, but a deal
  is judged on all of a site's meters.
- A scope 2 meter's *market rate* on a day is that of the latest posted tariff that covers it.
  Otherwise it's the residual of the day's factor, or the factor itself if it has none. A tariff doesn't
  make up for a missing factor. Market-based figures follow all the other rules, with each year's own
  market rates in place of its factors.
- A day of a scope 2 meter is *eligible* if it has no tariff and the site is owned on it. E is the
  company's part of the energy on a supply's eligible days in a year, over all sites, counted as a
  statement's `kwh` is. C is that supply's certificates for that year. Each eligible day's rate is
  multiplied by (E − C) / E and rounded up to six decimals. It's unchanged if E is 0, and otherwise 0
  if C exceeds E. Unused certificates never carry over.
- Outside scope 2, tariffs and residuals do nothing, and certificates are listed as wholly unused.
- Certificates *may lower* a meter's rates if, at that revision, its supply's C for the year is above 0,
  and it has an eligible day whose rate before certificates is above 0. That's so even if no other site
  uses the supply.

Records and reports
- Posting a site, a meter, a supply or the baseline again corrects it for all dates, but can't move a
  meter to another site. A reading, a share or a factor corrects one for the same date. A certificate
  corrects one of the same name, whatever its supply or year.
- Tariffs and certificates may be in the future. A tariff needs its meter, and may be of any length.
- Withdrawing a correction brings back what it corrected. A withdrawal can't be withdrawn, and nor can a
  site or a meter that other records need. A reading, or a withdrawal, that would make a meter run
  backward is refused.
- A site manager reads their own sites' records, tariffs included, and no supplies or certificates. A
  record belongs to the site that it was posted for, even if its meter's name is later used at another.
- A report is reproduced by the method that it was published with. It's current just when today's records
  and method give the same statement, apart from its revision and from an empty `overruled_readings` that
  its method didn't have.
