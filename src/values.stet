// The names, dates and amounts that callers send, each with its limits.
import time

// The id of a site, a meter or a supply. It's safe in a path, and has only one spelling.
pub type Name = Text where is_name(it), "must be 1 to 64 lower-case letters, digits, - or _"

fn is_name(text: Str) -> Bool {
  1 <= text.size <= 64 and text.bytes.all(byte => byte is 'a'..='z' | '0'..='9' | '-' | '_')
}

expect is_name("uk-grid_2") and not is_name("") and not is_name("Leeds") and not is_name("a/b")

// A short text for people to read.
pub type Label = Text where not it.is_blank() and it.size <= 500, "must have 1 to 500 bytes"

// 1990 is the earliest baseline in common use.
pub type Year = Int where 1990 <= it <= 2099
pub type Day = time.Date where 1990 <= it.year <= 2099, "must be a date from 1990 to 2099"

// A record's place in the ledger, counted from 1. The latest id is also the ledger's revision.
pub type RecordId = Int

pub type Kwh = Decimal(3)

// What a bill or a meter's register may show.
pub type PostedKwh = Kwh where 0 <= it <= 1_000_000_000

// Kilograms of CO2 equivalent for each kWh. The dirtiest grids are near 1, so the limit also
// catches most factors that were typed in grams.
pub type KgPerKwh = Rate where 0 <= it <= 5
pub type Rate = Decimal(6)

// Scope 1 is fuel that the company burns, and scope 2 is energy that it buys.
pub type Scope = Int where 1 <= it <= 2

pub type Percent = Decimal(2)
pub type OwnedPercent = Percent where 0 <= it <= 100

// Kilograms of CO2 equivalent.
pub type Kg = Decimal(3)
