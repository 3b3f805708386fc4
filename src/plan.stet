// Works out the answer that the command prints.
import ./fit
import ./layout { Layout }
import ./site { Site }
import ./survey { Survey }
import ./tuning { Tuning }

pub type NoLayout =
  | fewer_than_existing
  | no_room(most: Int)  // `most` is the most that were fitted, with the existing ones.

// `count` includes the existing turbines.
pub fn plan(site: Site, count: Int, tuning: Tuning) -> Layout {
  if count < site.existing.size { fail NoLayout.fewer_than_existing }

  layout = fit.fit(Layout(site), Survey(site), count, tuning)
  if layout.size() < count { fail NoLayout.no_room(layout.size()) }
  layout
}
