// How the numbered places stand for a reader's trails.
part of addresses

// Whether the place agrees with its trail, and can be found again from its parent.
spec fn is_filed(
  list: [Place],
  after_loops: Map<Size, Size>,
  trails: [Trail],
  number: Int,
) -> Bool {
  place = list.get(number) else return false
  trail = trails.get(number) else return false
  place.folder == trail.folder() and match place.parent {
    :outside => trail is :top
    :cut_off(from) => from < number
      and trail is :after_cut(folder)
      and after_loops.get(folder) is some(n)
      and n == number
    :place(parent) => parent < number
      and trail is :inside(above, name, _)
      and above == trails[parent]
      and name == place.name
      and list[parent].children.get(name) is some(n)
      and n == number
  }
}

// Whether the place's set has just the trail's folders, apart perhaps from its own.
spec fn knows_its_folders(place: Place, trail: Trail) -> Bool {
  every folder: Size {
    trail.passes_through(folder) == (folder == place.folder or place.passed.has(folder))
  }
}

// Whether each place that's remembered is the one that would be worked out again.
spec fn remembers_rightly(list: [Place], after_loops: Map<Size, Size>, trails: [Trail]) -> Bool {
  (every number, place in list {
    every name, child in place.children {
      trails.get(child) is some(:inside(above, last, _))
        and trails.get(number) == some(above)
        and last == name
    }
  })
    and every folder, number in after_loops {
      trails.get(number) is some(:after_cut(start)) and start == folder
    }
}

// Whether the response is the one that a reader's browser gets.
spec fn Places.is_response(
  self,
  site: Site,
  response: Response,
  expected: reader.Response,
) -> Bool {
  match response {
    :last(destination) => expected is :last(outcome) and @is_outcome(site, destination, outcome)
    :redirect(place, number) =>
      @trails.get(place) is some(trail) and expected == :redirect(trail, number)
  }
}
