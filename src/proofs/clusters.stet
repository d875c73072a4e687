// What the search for each page's cluster keeps true as it goes.
part of clusters

// The arrival's clicks lead to its node, through the entry if it says so.
spec fn is_real(web: Web, added: Set<Size>, arrival: Arrival) -> Bool {
  arrival.node < web.nodes.size
    and leads_to(web, added, arrival.node, arrival.clicks)
    and (if arrival.owner is some(owner) { added.has(owner.entry) })
    and if arrival.owner is some(owner) and owner.is_through_entry {
      leads_through(web, added, owner.entry, arrival.node, arrival.clicks)
    }
}

// The most that the queue can grow to.
spec fn queue_limit(queue: [Arrival], is_queued: [Bool]) -> Int {
  queue.size + is_queued.count(is_in => not is_in)
}
