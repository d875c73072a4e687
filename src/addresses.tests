import ./samples { site_of }

const entries: List<Str> = [
  "index.md", "logo.png", "secret.md: denied", "empty/a.txt", "same -> .",
  "v/2/README.md", "v/2/a.md", "v/old.md", "v/2/up -> ..", "latest -> v/2",
]

// Clicks each link in turn, starting at the top, and returns where that ends.
fn click(targets: [Str]) -> Text fails Fault {
  site = site_of(entries)
  var places = Places.new(), place = top_place, path = ""
  for target in targets {
    destination = places.follow(site, place, Route.parse(target) else panic("it's relative"))
    :page(address) = destination else return "{destination}"
    place = address.place
    path = "{places.path_of(address)} is {site.pages[address.page].path}"
  }

  path
}

test "a folder stands for its index page, with or without a slash" {
  expect click([each("v/2", "v/2/")]) == "v/2/README.md is v/2/README.md"
  expect click(["v/2", "a.md"]) == "v/2/a.md is v/2/a.md"
  expect click(["v/old.md", ".."]) == "index.md is index.md"
}

test "a link is relative to the address, and not to where the page really is" {
  expect click(["latest/a.md"]) == "latest/a.md is v/2/a.md"
  expect click(["v/2/a.md", "../old.md"]) == "v/old.md is v/old.md"
  expect click(["latest/a.md", "../old.md"]) fails :missing
  expect click(["latest/a.md", "../index.md"]) == "index.md is index.md"
}

expect click(["logo.png"]) == "other_file"
expect click(["INDEX.md"]) fails :missing
expect click([each("index.md/", "index.md/a.md")]) fails :not_folder
expect click(["empty"]) fails :no_index
expect click(["../docs/index.md"]) fails :above_top
expect click(["secret.md"]) fails :unreadable

test "an address may go round a loop once" {
  expect click(["same/v/old.md", "../../index.md"]) == "index.md is index.md"
  expect click(["v/2/up/2/a.md", "../../a.md"]) == "v/2/a.md is v/2/a.md"
}

test "after that, what came before is cut off" {
  expect click(["same/", "same/", "same/", "same/"]) == "same/same/index.md is index.md"
  expect click(["same/same/v/old.md", "../index.md"]) == "same/same/index.md is index.md"
  expect click(["same/same/", "../index.md"]) == "cut_off"
}
