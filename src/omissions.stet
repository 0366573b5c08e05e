// Finds what a year's figures need and nobody has posted. A year is published only if there's none.
// The order of the list is part of each reply, and NOTES.md gives it.
import json { Json }
import time { Date }
import ./company { MeteredSite }
import ./facts { are_in_order, Meter, Share, Sourced }
import ./meter_days { MeterDay, with_leap_day }
import ./ownership
import ./survey { Survey }
import ./values { Name, Year }

// Something that was counted as zero, or in no scope. It names the site if that lacks a meter, and
// otherwise the meter.
pub data Omission is Json { meter: Name? = none, site: Name? = none, year: Int, missing: Missing }
pub type Missing = share | factor | evidence | meter | scope

// Those of a year's totals, and of its change since the baseline if it has one.
pub fn of_statement(survey: Survey, year: Year, baseline: Year?) -> List<Omission> {
  of_totals = of_meters(survey, (site, meter) => needs_of_year(site, meter, year))
  rest = if baseline is some(from) {
    of_comparison(survey, from, year)
  } else {
    sites_lacking_a_meter(survey, [year], year) + meters_lacking_a_scope(survey, year)
  }

  Set.of(of_totals + rest).keys()
}

pub fn of_comparison(survey: Survey, from: Year, to: Year) -> List<Omission> {
  of_meters(survey, (site, meter) => needs_of_change(site, meter, from, to))
    + sites_lacking_a_meter(survey, [from, to], to)
    + meters_lacking_a_scope(survey, to)
}

// What a meter is missing, and for which year.
type Needs = List<(Int, Missing)>

fn of_meters(survey: Survey, needs_of: fn(MeteredSite, Meter) -> Needs) -> List<Omission> {
  var found = List<Omission>()
  for name, _ in survey.meters_by_site {
    site = MeteredSite(survey, name)
    for meter in site.meters {
      for (year, missing) in needs_of(site, meter) {
        found.push(Omission { meter: meter.meter, year, missing })
      }
    }
  }

  found
}

fn needs_of_year(site: MeteredSite, meter: Meter, year: Year) -> Needs {
  proved require site.meters.has(meter)

  if site.shares.is_empty() { return [(year, :share)] }
  if lacks_nothing(site.survey, meter, year) { return [] }

  var needs: Needs = []
  for day in site.days(meter, year) {
    if day.percent > 0 { note_needs(edit needs, day) }
  }

  needs
}

// The earlier year is recalculated at the later one's shares, so its day counts if either is owned.
fn needs_of_change(site: MeteredSite, meter: Meter, from: Year, to: Year) -> Needs {
  proved require site.meters.has(meter)

  if site.shares.is_empty() { return [(to, :share)] }
  if lacks_nothing(site.survey, meter, from) and lacks_nothing(site.survey, meter, to) { return [] }

  // No figure needs this to go backward. It does so that what's missing latest in the year is
  // listed first, as it always has been.
  var needs: Needs = []
  (earlier, later) = (with_leap_day(site.days(meter, from)), with_leap_day(site.days(meter, to)))
  for at, before in reverse earlier {
    after = later[at]
    if before.percent > 0 or after.percent > 0 { note_needs(edit needs, before) }
    if after.percent > 0 { note_needs(edit needs, after) }
  }

  needs
}

// Most meters have evidence and a factor all year, which spares a pass over their days.
fn lacks_nothing(survey: Survey, meter: Meter, year: Year) -> Bool {
  first_factor = survey.factors(meter).first() else return false
  first_factor.fact.from <= Date { year, month: 1, day: 1 }
    and not survey.sources(meter, year).has(:no_evidence)
}

fn note_needs(edit needs: Needs, day: MeterDay) {
  if day.source is :no_evidence { needs.push_unique((day.date.year, :evidence)) }
  if day.kwh > 0 and day.factor_record is none { needs.push_unique((day.date.year, :factor)) }
}

// The sites that lack a meter in any of `years`, each listed under the year that was asked for.
fn sites_lacking_a_meter(survey: Survey, years: [Year], asked_for: Year) -> List<Omission> {
  survey.ledger.sites()
    .filter(found => lacks_a_meter(survey, found.fact.site, years))
    .map(found => Omission { site: found.fact.site, year: asked_for, missing: :meter })
}

fn lacks_a_meter(survey: Survey, name: Name, years: [Year]) -> Bool {
  if not survey.meters_by_site.has(name) { return may_be_owned(survey.ledger.shares(name), years) }
  site = MeteredSite(survey, name)
  years.any(year => outlasts_its_meters(site, year))
}

fn may_be_owned(shares: [Sourced<Share>], years: [Year]) -> Bool {
  proved require are_in_order(shares)

  shares.is_empty()
    or years.any(year => ownership.held_in(shares, year).any(percent => percent > 0))
}

// Whether it's owned on a day of the year that's after one of its meters has ended, and on which
// none of them is in service or has evidence.
fn outlasts_its_meters(site: MeteredSite, year: Year) -> Bool {
  first_end = site.meters.filter_map(meter => meter.last_day).min() else return false
  var idle_meters = Map<Date, Int>()
  for meter in site.meters {
    for day in site.days(meter, year) {
      if day.source is :out_of_service and day.date > first_end and day.percent > 0 {
        idle_meters.increment(day.date)
      }
    }
  }

  idle_meters.any((_, count) => count == site.meters.size)
}

fn meters_lacking_a_scope(survey: Survey, year: Year) -> List<Omission> {
  scopes = survey.ledger.scopes()
  if scopes.is_empty() { return [] }

  survey.meters_by_site.values()
    .flat_map(meters => meters.filter(meter => not scopes.has(meter.supply)))
    .map(meter => Omission { meter: meter.meter, year, missing: :scope })
}
