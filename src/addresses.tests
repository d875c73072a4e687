import ./samples { site_of }
import ./site { parse_link }

const entries: List<Text> = [
  "index.md", "logo.png", "secret.md: denied", "empty/a.txt", "same -> .",
  "v/2/README.md", "v/2/a.md", "v/old.md", "v/2/up -> ..", "latest -> v/2",
  "v/1/a.md", "v/1/again -> .", "v/1/again.md", "first -> v/1", "first.md",
]

// Clicks each link in turn, starting at the top, and returns where that ends.
fn click(targets: [Str], published_at: Str? = none) -> Text fails Fault {
  site = site_of(entries, published_at)
  var places = Places.new(), place = top_place, path = ""
  for target in targets {
    way = parse_link(target, site.address) else panic("it isn't ignored")
    destination = places.follow(site, place, way)
    :page(address) = destination else return "{destination}"
    place = address.place
    path = "{places.path_of(address)} is {site.pages[address.page].path}"
  }

  path
}

test "a folder stands for its index page, with or without a slash" {
  expect click([each("v/2", "v/2/")]) == "v/2/README.md is v/2/README.md"
  expect click(["v/2", "a.md"]) == "v/2/a.md is v/2/a.md"
  expect click(["v/old.md", ".."]) == "index.md is index.md"
}

test "a link is relative to the address, and not to where the page really is" {
  expect click(["latest/a.md"]) == "latest/a.md is v/2/a.md"
  expect click(["v/2/a.md", "../old.md"]) == "v/old.md is v/old.md"
  expect click(["latest/a.md", "../old.md"]) fails :missing
  expect click(["latest/a.md", "../index.md"]) == "index.md is index.md"
}

expect click(["logo.png"]) == "other_file"
expect click(["INDEX.md"]) fails :missing
expect click([each("index.md/", "index.md/a.md")]) fails :not_folder
expect click(["empty"]) fails :no_index
expect click(["../docs/index.md"]) fails :above_top
expect click(["secret.md"]) fails :unreadable

test "an address may go round a loop once" {
  expect click(["same/v/old.md", "../../index.md"]) == "index.md is index.md"
  expect click(["v/2/up/2/a.md", "../../a.md"]) == "v/2/a.md is v/2/a.md"
}

test "at a loop's second lap, what came before is cut off" {
  expect click(["same/", "same/", "same/", "same/"]) == "same/same/index.md is index.md"
  expect click(["same/same/v/old.md", "../index.md"]) == "same/same/index.md is index.md"
  expect click(["same/same/", "../index.md"]) == "cut_off"
}

test "on a published site, a link that climbs out is followed if it comes back in" {
  way = each("../../docs", "../../../en/docs", "../../../../../en/docs")
  expect click(["latest/", "{way}/v/old.md"], "/en/docs") == "v/old.md is v/old.md"
  expect click(["latest/", way], "/en/docs") == "index.md is index.md"
  expect click(["../../v/old.md"], "/") == "v/old.md is v/old.md"
}

test "on a published site, a link that climbs out and doesn't come back in is ignored" {
  way = each("..", "../index.md", "../docs-old/", "../en/docs/", "../../docs/", "../../fr/docs/")
  expect click([way], "/en/docs") == "elsewhere"
}

test "a link from the root gets out of a loop that was cut off, but one that climbs doesn't" {
  expect click(["same/same/", "/v/old.md"], "/") == "v/old.md is v/old.md"
  expect click(["same/same/", "../../../v/old.md"], "/") == "cut_off"
}

test "a file stands in for the address's last name, and not for the real folder's" {
  expect click(["first/a.md", each(".", "x/..")], "/") == "first.md is first.md"
  expect click(["v/1/a.md", "."], "/") fails :no_index
}

test "a file stands in for a name at which a loop is cut off, unless that name has been forgotten" {
  expect click(["first/again/again/"], "/") == "first/again/again.md is v/1/again.md"
  expect click(["first/again/again/a.md", "."], "/") == "cut_off"
  expect click(["first/again/again/a.md", "."]) fails :no_index
}

expect click([each("secret", "secret.html/")], "/") fails :unreadable
expect click(["index.md/"], "/") fails :not_folder
