// Follows symbolic links one at a time, since the file that they lead to may not exist yet.
import file_details
import io
import system

const max_links = 40  // Linux takes any more for a loop.

// A name in a folder. A save gives a new file to one name, and a hard link is another name.
pub data Place { folder: Path, name: Text }

fn Place.path(self) -> Path { "{@folder}/{@name}" }

// The place itself, unless it's a symbolic link, and otherwise the one that its links end at.
pub fn Place.end(self) -> Place {
  var place = copy self
  for _ in 0..=max_links {
    if file_details.metadata(place.path(), follow: false)?.kind != :link { return place }

    target = system.decode_file_name(file_details.link_target(place.path()))
    spelled = if target.starts_with("/") { target } else { "{place.folder}/{target}" }
    (folder, some(name)) = spelled.cut_last('/') else panic("both spellings have a slash")
    place = Place { folder: system.any_path(folder), name }
  }

  fail io.error(@path(), :invalid)
}

pub fn Place.is_same(self, other: Place) -> Bool {
  @name == other.name and io.is_same_file(@folder, other.folder)
}
