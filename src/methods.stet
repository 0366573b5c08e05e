// How the statements of earlier releases differ from today's. A report is verified by the method
// that it was published with, so a change that alters any statement needs a new one.
import server/store

// Each has what it changed from the one before.
pub type Method =
  // Judged each meter alone. It disregarded a fall in use only on a day whose evidence ran on to
  // one that wasn't owned.
  | first_release
  // Judged only the share that's kept after an unmeasured sale, and nothing if the later year's
  // evidence reached a whole sale after it.
  | second_release
  // Judged nothing if either year depended on the time after such a sale, even by an estimate.
  | third_release
  // Judged all of a site's meters alike, and its purchases too. It shortened bills that touch, and
  // listed overruled readings and sites with no meters.
  | fourth_release
  // Counted partial sales, both after the later year and in filling gaps. It listed overruled
  // estimated bills, and sites that outlast their meters.
  | fifth_release

// Reports were saved under these two names.
pub Method is store.Row {
  second_release as "kept_share"
  third_release as "horizons"
}

pub const current_method = Method.fifth_release
claim current_method is not :first_release | :second_release | :third_release | :fourth_release

pub fn Method.is_before(self, other: Method) -> Bool { Int(self) < Int(other) }
