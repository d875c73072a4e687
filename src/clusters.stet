// Lists each cluster's members: the stranded pages that its entry's link reconnects.
//
// A skipped page is in no cluster, but a way to another page may pass through it.
part proofs/clusters

import ./clicks { Web, is_link, leads_to, leads_to_page }
import ./pruning

// The stranded pages that one suggested link reconnects, apart from its entry.
pub data Members {
  after_entry: List<Size> = [],
  // If the link's page has several addresses, the link may lead to another page from one of them.
  // These are reached that way, and the entry needn't lead to them.
  bypassing_entry: List<Size> = [],
}

pub fn Members.count(self) -> Int { @after_entry.size + @bypassing_entry.size }

pub spec fn Members.count_of(self, page: Size) -> Int {
  @after_entry.count_of(page) + @bypassing_entry.count_of(page)
}

// The last suggested link on the way to a node, and whether it led to its own entry.
type Owner { entry: Size, is_through_entry: Bool }

type Arrival { node: Size, clicks: Size, owner: Owner? }

// Whether some series of that many clicks leads to the node by way of the entry page, and uses no
// suggested link from there on.
pub spec fn leads_through(web: Web, added: Set<Size>, entry: Int, node: Int, clicks: Int) -> Bool {
  decreases max(clicks, 0)

  if not (0 <= node < web.nodes.size) { return false }
  if web.nodes[node].page == entry and leads_to(web, added, node, clicks) { return true }
  clicks > 0 and any from in 0..web.nodes.size {
    is_link(web, Set(), from, node) and leads_through(web, added, entry, from, clicks - 1)
  }
}

pub spec fn follows_entry(web: Web, added: Set<Size>, entry: Int, page: Int) -> Bool {
  any node in 0..web.nodes.size {
    web.nodes[node].page == page
      and any clicks: Size { leads_through(web, added, entry, node, clicks) }
  }
}

// Returns the members for each entry. A stranded page that several links lead to belongs to the one
// on its shortest way from the front page.
pub fn members(web: Web, entries: Set<Size>) -> Map<Size, Members> {
  claim every entry: Size { result.has(entry) == entries.has(entry) }

  // A reader can go on from the entry to each of these, by links that are there today.
  claim every entry, found in result {
    every page in found.after_entry { follows_entry(web, entries, entry, page) }
  }

  // Each stranded page that isn't an entry or skipped is listed once, and no other page is.
  claim every page in 0..web.page_count {
    result.values().sum(found => found.count_of(page)) == Int(
      not entries.has(page)
        and not web.skipped.has(page)
        and not pruning.is_reachable(web, Set(), page)
    )
  }

  var owners = List<Owner?>.filled(web.page_count, none)
  for arrival in nearest_first(web, entries) {
    invariant every page, owner in owners {
      if owner is some(found) and found.is_through_entry {
        follows_entry(web, entries, found.entry, page)
      }
    }

    invariant every owner in owners {
      if owner is some(found) { entries.has(found.entry) }
    }

    page = web.nodes[arrival.node].page
    if owners[page] is none { owners[page] = arrival.owner }
  }

  var clusters = Map<Size, Members>()
  for entry in entries {
    invariant every page: Size { clusters.values().sum(found => found.count_of(page)) == 0 }

    clusters[entry] = Members {}
  }

  distances = web.page_distances(Set())
  for page, distance in distances {
    invariant every entry, found in clusters {
      every member in found.after_entry { follows_entry(web, entries, entry, member) }
    }

    invariant every other in 0..web.page_count {
      clusters.values().sum(found => found.count_of(other)) == Int(
        other < page
          and not entries.has(other)
          and not web.skipped.has(other)
          and distances[other] is none
      )
    }

    if distance is not none or entries.has(page) or web.skipped.has(page) { continue }
    owner = owners[page] else panic("the entries reach every page")
    edit found = clusters[owner.entry]
    if owner.is_through_entry {
      found.after_entry.push(page)
    } else {
      found.bypassing_entry.push(page)
    }
  }

  clusters
}

// Returns the nodes that can be reached once the entries' links are added.
fn nearest_first(web: Web, entries: Set<Size>) -> List<Arrival> {
  claim every arrival in result { is_real(web, entries, arrival) }

  var queue: List<Arrival> = [Arrival { node: 0, clicks: 0, owner: none }]
  var is_queued = List.filled(web.nodes.size, false), at = 0
  is_queued[0] = true
  while at < queue.size {
    decreases queue_limit(queue, is_queued) - at

    from = queue[at]
    at += 1
    for edge in web.nodes[from.node].edges {
      if is_queued[edge.to] or not edge.exists(entries) { continue }
      is_queued[edge.to] = true
      owner: Owner? = match edge.suggestion {
        some(entry) => Owner { entry, is_through_entry: web.nodes[edge.to].page == entry }
        none => from.owner
      }

      queue.push(Arrival { node: edge.to, clicks: from.clicks + 1, owner })
    }
  }

  queue
}
