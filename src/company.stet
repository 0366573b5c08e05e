// Adds up figures over all of the company's meters, site by site.
import format { Flat }
import json { Json }
import ./facts { are_in_order, Meter, Share, Sourced }
import ./history { History }
import ./market { Market }
import ./meter_days { MeterDay, Rates }
import ./survey { Survey }
import ./totals { Totals }
import ./values { Kwh, Label, Name, Year }

pub data Breakdown<T> { total: T, sites: List<SitePart<T>> }

pub Breakdown<T: Json> is Json
pub data SitePart<T> { site: Name, name: Label, figures: Flat<T>, meters: List<MeterPart<T>> }

pub SitePart<T: Json> is Json
pub data MeterPart<T> { meter: Name, supply: Text = "", figures: Flat<T> }

pub MeterPart<T: Json> is Json { skip supply }

// Every site's meters, in the statement's order.
pub fn Breakdown.meters<T: Copy + Owned>(self) -> List<MeterPart<T>> {
  @sites.flat_map(site => site.meters)
}

pub spec fn Breakdown.parts<T>(self) -> [MeterPart<T>] { @sites.flat_map(site => site.meters) }

pub spec fn Breakdown.over_meters<T>(self, amount: fn(T) -> Int) -> Int {
  @parts().sum(part => amount(part.figures.value))
}

pub proof fn total_is_of_meters<T>(whole: Breakdown<T>, amount: fn(T) -> Int) {
  require amount(whole.total) == whole.sites.sum(site => amount(site.figures.value))
  require every site in whole.sites {
    amount(site.figures.value) == site.meters.sum(part => amount(part.figures.value))
  }

  claim amount(whole.total) == whole.over_meters(amount)

  by_site(whole.sites, part => amount(part.figures.value))
}

proof fn by_site<T>(sites: [SitePart<T>], amount: fn(MeterPart<T>) -> Int) {
  claim sites.flat_map(site => site.meters).sum(amount)
    == sites.sum(site => site.meters.sum(amount))
}

// The figures of just the meters that `keep` picks, and of their sites.
pub fn Breakdown.only<T: Copy + Owned>(
  self,
  keep: fn(MeterPart<T>) -> Bool,
  sum: fn([T]) -> T,
) -> Breakdown<T> {
  claim identical(result.parts(), @parts().filter(keep))
  claim identical(result.total, sum(result.sites.map(site => site.figures.value)))
  claim every site in result.sites {
    identical(site.figures.value, sum(site.meters.map(part => part.figures.value)))
  }

  var sites = List<SitePart<T>>()
  for at, site in @sites {
    invariant identical(
      sites.flat_map(each => each.meters),
      @sites[..at].flat_map(each => each.meters).filter(keep),
    )

    meters = site.meters.filter(keep)
    if meters.is_empty() { continue }
    site_total = sum(meters.map(part => part.figures.value))
    sites.push(SitePart { site: site.site, name: site.name, figures: Flat(site_total), meters })
  }

  Breakdown { total: sum(sites.map(site => site.figures.value)), sites }
}

// A site that has meters.
pub type MeteredSite {
  pub readonly survey: read Survey,
  market: read Market?,
  pub readonly meters: [Meter],
  pub readonly shares: List<Sourced<Share>>,
}
  claim are_in_order(@shares)
  claim every meter in @meters { @shares == @survey.ledger.shares(meter.site) }

// With a `market`, its days are market-based.
pub fn MeteredSite.new(survey: Survey, site: Str, market: read Market? = none) -> MeteredSite {
  meters = survey.meters_by_site.get(site) else panic("the site has meters")
  MeteredSite { survey, market, meters, shares: survey.ledger.shares(site) }
}

// This goes through all of the meter's records again, so use `days` wherever that will do. It's
// made when it's asked for, since the histories of a large site wouldn't all fit in memory.
pub fn MeteredSite.history(self, meter: Meter) -> History {
  survey.history_by(@survey.method, @survey.ledger, meter, @shares)
}

pub fn MeteredSite.days(self, meter: Meter, year: Year) -> List<MeterDay> {
  proved require @meters.has(meter)
  claim every day in result { day.kg == day.terms().kg() }

  rates = Rates {
    factors: @survey.factors(meter),
    contracts: @market?.contracts(@survey.ledger, meter),
  }

  @survey.days(meter, year, @shares, rates)
}

// The company's part of the energy that certificates may cover. Outside scope 2 there's none.
pub fn MeteredSite.eligible_kwh(self, meter: Meter, year: Year) -> Kwh {
  proved require @meters.has(meter)

  contracts = @market?.contracts(@survey.ledger, meter) else return 0
  Totals.of(@days(meter, year).filter(day => contracts.is_eligible(day.date, day.percent))).kwh
}

// `figures_of` gives a figure for each of a site's meters, in their order. With a `market`, the
// days are market-based.
pub fn add_up<T: Copy + Owned>(
  survey: Survey,
  sum: fn([T]) -> T,
  figures_of: fn(MeteredSite) -> List<T>,
  market: read Market? = none,
) -> Breakdown<T> {
  claim identical(result.total, sum(result.sites.map(site => site.figures.value)))
  claim every site in result.sites {
    identical(site.figures.value, sum(site.meters.map(part => part.figures.value)))
  }

  var sites = List<SitePart<T>>()
  for site, meters in survey.meters_by_site {
    figures = figures_of(MeteredSite(survey, site, market))
    parts = List.filled_by(meters.size, at => MeterPart {
      meter: meters[at].meter,
      supply: meters[at].supply,
      figures: Flat(figures[at]),
    })

    name =
      survey.ledger.site(site)?.fact.name else panic("a site that has meters can't be withdrawn")
    site_total = sum(parts.map(part => part.figures.value))
    sites.push(SitePart { site, name, figures: Flat(site_total), meters: parts })
  }

  Breakdown { total: sum(sites.map(site => site.figures.value)), sites }
}
