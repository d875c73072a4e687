// Finds the file that answers for a folder, or for a name that it's published under.
part of site

// Returns a folder's index, and its name there.
pub fn Site.index_of(self, folder: Size) -> (Text, Document) fails Fault {
  var first_fault: Fault? = none
  names = if @address is none { index_names[..] } else { published_index_names[..] }
  for name in names {
    target = @tree.look_up(folder, name) catch fault {
      if fault is not :missing and first_fault is none { first_fault = fault }
      continue
    }

    if target is :file(file) and @document_in(file) is some(index) { return (name, index) }
  }

  fail first_fault else Fault.no_index
}

// Returns the folder's index, unless it has none or that's a redirect.
pub fn Site.index_page(self, folder: Size) -> Size? {
  (_, index) = @index_of(folder) catch _ { return none }
  if index is :page(page) { page } else { none }
}

// An index that's there isn't lacking, even if it can't be read or followed.
pub fn Site.lacks_index(self, folder: Size) -> Bool {
  _ = @index_of(folder) catch fault { return fault is :no_index }
  false
}

// On a published site, a file may stand in for a name that isn't there, or for a folder that has no
// index. Returns its name, which is in the same folder as that one, and its number.
pub fn Site.stand_in_for(self, folder: Size, name: Str) -> (Text, Size)? {
  if @address is none or not @is_vacant(folder, name) { return none }
  @tree.first_file(folder, file_names.published_as(name))
}

fn Site.is_vacant(self, folder: Size, name: Str) -> Bool {
  target = @tree.look_up(folder, name) catch fault { return fault is :missing }
  target is :folder(inner) and @lacks_index(inner)
}
