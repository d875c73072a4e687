// Works out, for each stranded page that isn't skipped, the link that would lead to it.
import ./route { Route }
import ./site { Site }

// A link to write on the page `source`. A suggestion goes by the number of its `entry` page.
pub type Suggestion {
  pub readonly source: Size,
  pub readonly entry: Size,
  pub readonly target: Text,
  pub readonly route: Route,
}
  // The link that's tried is the one that's printed.
  claim Route.parse(@target) == some(@route)

// `distances` says which pages can be reached today.
pub fn for_stranded_pages(
  site: Site,
  distances: [Size?],
  front_page: Size,
  front_path: Str,
) -> Map<Size, Suggestion> {
  claim every entry, suggestion in result {
    suggestion.entry == entry and entry < distances.size and distances[entry] is none
  }

  claim every entry, suggestion in result {
    not site.skipped.has(entry)
      and (suggestion.source == front_page or not site.skipped.has(suggestion.source))
  }

  var suggestions = Map<Size, Suggestion>()
  for entry, page in site.pages {
    if distances[entry] is not none or site.skipped.has(entry) { continue }
    index = nearest_index(site, distances, page.home.folder)
    from = if index is some(source) { site.pages[source].path[..] } else { front_path }
    target = route.link_between(from, page.path)
    way = Route.parse(target) else panic("a suggested link is relative")
    suggestions[entry] = Suggestion { source: index else front_page, entry, target, route: way }
  }

  suggestions
}

// Returns the reachable index page of this folder or of the nearest one above it. A link that goes
// down from there works at each of that page's addresses, unless it's also in another folder.
fn nearest_index(site: Site, distances: [Size?], start: Size) -> Size? {
  claim if result is some(page) { not site.skipped.has(page) }

  var folder = start
  loop {
    if site.index_page(folder) is some(page)
        and distances[page] is not none
        and not site.skipped.has(page)
        and not site.pages[page].has_alias_elsewhere {
      return page
    }

    folder = try site.tree.folders[folder].parent
  }
}
