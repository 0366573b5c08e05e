# Notes

## Open questions
SPEC.md is a brief, so these were decided without the owner.
- **Which evidence is best where real bills and readings disagree?** Readings inside a bill's period
  win, then actual bills (the shorter first), then readings that cross a bill's edge. A reissued bill
  replaces one for the same days, but not shorter ones: those have to be withdrawn.
- **How is the baseline recalculated for a sale in mid-year?** Day by day: a site sold on 1 July
  stays in the baseline for January to June. Every change of share counts, with no threshold.
- **Is a leap day a change in energy use?** Here it is. Nothing is adjusted for it, or for weather.
- **Are other units or financial years needed?** Energy is posted in kWh, so gas volumes have to be
  converted first. Years are calendar years, and one server holds one company.

## Rules that must always hold
1. A bill spread across months keeps its exact total.
2. No meter's day is counted twice.
3. Real readings always displace estimates in the current view.
4. A published report never changes, and can be worked out again from its sources.
5. Selling a building never appears as an efficiency gain.
6. The causes given for a change add up to exactly that change.
7. People post only what their role allows, and a site manager reaches only their own sites.
