// Tells whether a link leads out of a folder, without following it. The runtime refuses to follow
// such a link, but as it does so it prints advice that's meant for a programmer.
import file_details
import io
import system

// Linux takes a longer chain for a loop, and opening the file says so.
const max_links = 40

// Goes a name at a time, as the system would, and stops at one that's missing.
pub fn leads_outside(folder: Path, name: Str) -> Bool {
  var reached = List<Text>(), ahead: List<Text> = [name], link_count = 0
  while not ahead.is_empty() and link_count <= max_links {
    next = ahead.remove(0)
    if next == ".." {
      if reached.pop() is none { return true }
      continue
    }

    reached.push(next)
    path = folder.inside(reached.join("/")) else return false
    details = file_details.metadata(path, follow: false) else return false
    if details.kind is not :link { continue }

    _ = reached.pop()
    link_count += 1
    target = system.decode_file_name(file_details.link_target(path))
    if target.starts_with("/") {
      ahead = (names_below(folder, target) else return true) + ahead
      reached.clear()
    } else {
      ahead = names_in(target) + ahead
    }
  }

  false
}

// The rest of an absolute path, if it begins with the folder's real path or the one that was given.
fn names_below(folder: Path, target: Str) -> List<Text>? {
  names = names_in(target)
  for spelling in [io.real_path(folder), folder.display()] {
    top = names_in(spelling)
    if spelling.starts_with("/") and names.first_items(top.size) == top {
      return copy names[top.size..]
    }
  }

  none
}

fn names_in(path: Str) -> List<Text> {
  path.split('/').filter(name => name is not "" | ".").map(name => copy name)
}
