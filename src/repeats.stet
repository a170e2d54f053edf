// Finds the files that are given more than once, by whatever names.
//
// They're all looked at together, since later on a path may lead to a newer version of its file,
// and a new file may have the inode of one that's gone.
import io
import system { Stdin }

type Identity = file(device: Int, inode: Int) | unknown_stdin

// Says of each path whether an earlier one leads to the same file. A path that's none is standard
// input. The list stops short at a file after `next` that can't be found, since that isn't an error
// until its turn comes.
pub fn find(paths: [Path?], next: Size) -> List<Bool> {
  var seen = Set<Identity>(), are_repeats = List<Bool>()
  for at, path in paths {
    found = identity_of(path) catch e {
      if at <= next { fail e } else { none }
    }

    if found is none and at > next { break }
    are_repeats.push(found is some(identity) and not seen.add(identity))
  }

  are_repeats
}

// Returns none if the file is missing.
fn identity_of(path: Path?) -> Identity? {
  stat = if path is some(name) {
    try io.stat(name)
  } else {
    stdin_stat() else return :unknown_stdin
  }

  :file(stat.device, stat.inode)
}

fn stdin_stat() -> io.Stat? {
  if Stdin.stat_file() is :ok(stat) { return stat }

  // That leaves out a named pipe, and a file that's open for writing too. Standard input can still
  // be read on a system where this name doesn't work.
  io.stat("/dev/stdin") catch _ { none }
}
