// Adds up figures over all of the company's meters, site by site.
import format { Flat }
import json { Json }
import ./facts { Factor, Sourced }
import ./ledger { Ledger }
import ./meter_days { History, MeterDay }
import ./values { Label, Name }

pub data Breakdown<T> { total: T, sites: List<SitePart<T>> }

pub Breakdown<T: Json> is Json
pub data SitePart<T> { site: Name, name: Label, figures: Flat<T>, meters: List<MeterPart<T>> }

pub SitePart<T: Json> is Json
pub data MeterPart<T> { meter: Name, figures: Flat<T> }

pub MeterPart<T: Json> is Json

pub fn add_up<T: Copy + Owned>(
  ledger: Ledger,
  sum: fn([T]) -> T,
  figures_of: fn(History) -> T,
) -> Breakdown<T> {
  claim identical(result.total, sum(result.sites.map(site => site.figures.value)))
  claim every site in result.sites {
    identical(site.figures.value, sum(site.meters.map(part => part.figures.value)))
  }

  var sites = List<SitePart<T>>()
  var factors_by_supply = Map<Text, List<Sourced<Factor>>>()
  all_meters = ledger.meters().map(found => found.fact).sorted_by(meter => meter.site)
  for site, meters in all_meters.group_by(meter => meter.site) {
    shares = ledger.shares(site)
    var parts = List<MeterPart<T>>()
    for meter in meters {
      factors = factors_by_supply.get_or_insert_by(meter.supply, () => ledger.factors(meter.supply))
      figures = figures_of(History(ledger, meter, shares, factors))
      parts.push(MeterPart { meter: meter.meter, figures: Flat(figures) })
    }

    name = ledger.site(site)?.fact.name else panic("a site that has meters can't be withdrawn")
    site_total = sum(parts.map(part => part.figures.value))
    sites.push(SitePart { site, name, figures: Flat(site_total), meters: parts })
  }

  Breakdown { total: sum(sites.map(site => site.figures.value)), sites }
}

// Something that a total needs and nobody has posted, so that it was counted as zero.
pub data Omission is Json { meter: Name, year: Int, missing: Missing }
pub type Missing = share | factor | evidence

// Notes what a day lacks, if its emissions are to be counted.
pub fn note_omissions(edit omissions: Set<Omission>, meter: Name, day: MeterDay) {
  year = day.date.year
  if day.source is :no_evidence { omissions.add(Omission { meter, year, missing: :evidence }) }
  if day.kwh > 0 and day.factor_record is none {
    omissions.add(Omission { meter, year, missing: :factor })
  }
}
