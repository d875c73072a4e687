// Finds the front page's addresses at which a suggested link wouldn't work.
import ./addresses { Address, Places }
import ./crawl { Crawl }
import ./site { Site }
import ./suggestions { Suggestion }

const max_warnings = 10  // under each suggested link

// The first few addresses of its page from which a suggested link would lead nowhere.
pub data Warnings { addresses: List<Text> = [], has_more: Bool = false }

// Returns the warnings for the entries' links that go on the front page. Any other goes on an index
// page, and works at each of its addresses.
pub fn warn_of_suggestions(
  site: Site,
  edit places: Places,
  found: Crawl,
  offered: Map<Size, Suggestion>,
  entries: Set<Size>,
) -> Map<Size, Warnings> {
  proved require places.fits(site.tree)

  front_page = found.addresses[0].page
  var reached = List<Address>()
  for node, distance in found.web.node_distances(entries) {
    address = found.addresses[node]
    if distance is not none and address.page == front_page { reached.push(address) }
  }

  homes = places.sorted_by_path(reached)
  var by_entry = Map<Size, Warnings>()
  for entry in entries {
    if offered[entry].source != front_page { continue }
    edit warnings = by_entry.get_or_insert(entry, Warnings {})
    for home in homes {
      if not places.leads_nowhere(site, home, offered[entry].route) { continue }
      warnings.has_more = warnings.addresses.size == max_warnings
      if warnings.has_more { break }
      warnings.addresses.push(places.path_of(home))
    }
  }

  by_entry
}
