// What the breadth-first search keeps true as it goes.
part of clicks

// Each distance so far belongs to a real series of clicks.
spec fn is_sound(web: Web, added: Set<Size>, distances: [Size?], limit: Int) -> Bool {
  every node, distance in distances {
    if distance is some(clicks) { clicks <= limit and leads_to(web, added, node, clicks) }
  }
}

spec fn is_followed(web: Web, added: Set<Size>, distances: [Size?], from: Int, limit: Int) -> Bool {
  0 <= from < web.nodes.size and every edge in web.nodes[from].edges {
    if edge.exists(added) {
      edge.to < distances.size and distances[edge.to] is some(d) and d <= limit
    }
  }
}

// The links of every node that is nearer than `limit` have been followed.
spec fn is_complete(web: Web, added: Set<Size>, distances: [Size?], limit: Int) -> Bool {
  distances.size > 0 and distances[0] == some(0) and every node, distance in distances {
    if distance is some(clicks) and clicks < limit {
      is_followed(web, added, distances, node, clicks + 1)
    }
  }
}

spec fn is_frontier(distances: [Size?], frontier: [Size], clicks: Int) -> Bool {
  (every node in frontier {
    node < distances.size and distances[node] is some(d) and d == clicks
  })
    and every node, distance in distances {
      if distance is some(d) and d == clicks { frontier.has(node) }
    }
}

spec fn unmarked(distances: [Size?]) -> Int { distances.count(distance => distance is none) }

proof fn no_shortcut(
  web: Web,
  added: Set<Size>,
  distances: [Size?],
  limit: Int,
  node: Int,
  clicks: Int,
) {
  require distances.size == web.nodes.size, 0 <= node < distances.size
  require is_complete(web, added, distances, limit)
  require every distance in distances {
    if distance is some(d) { d < limit }
  }

  claim if leads_to(web, added, node, clicks) { distances[node] is some(d) and d <= clicks }
  decreases max(clicks, 0)

  if clicks > 0 {
    prove every from in 0..web.nodes.size {
      if leads_to(web, added, from, clicks - 1) { distances[from] is some(d) and d <= clicks - 1 }
    } by {
      no_shortcut(web, added, distances, limit, from, clicks - 1)
    }
  }
}
