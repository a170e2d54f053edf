// Goes through some paths, and skips each that leads to the same file as an earlier one.
//
// They're all compared before the first is read, since later on a path may lead to a newer version
// of its file, and a new file may have the inode of one that's gone. But a file that can't be found
// isn't an error until its turn comes, so then they're all compared again.
import io
import system { Stdin }

// A path that's none is standard input.
pub type DistinctFiles {
  paths: List<Path?>,
  turn: Size = 0,
  are_repeats: List<Bool> = [],  // for the paths before the first that hasn't been found yet
}

pub fn DistinctFiles.of(take paths: List<Path?>) -> DistinctFiles { DistinctFiles { paths } }

pub DistinctFiles is Iterator {
  fn next(edit self) -> Path?? fails io.Error {
    while @turn < @paths.size {
      at = @turn
      if at == @are_repeats.size { @compare() }
      @turn += 1
      if not @are_repeats[at] { return some(@paths[at]) }
    }

    none
  }
}

type Identity = file(device: Int, inode: Int) | unknown_stdin

// Fills in `are_repeats` up to and including this turn's path, and then as far as files are found.
fn DistinctFiles.compare(edit self) {
  var seen = Set<Identity>()
  @are_repeats.clear()
  for at, path in @paths {
    is_later = at > @turn
    found = identity_of(path) catch e {
      if is_later { none } else { fail e }
    }

    if is_later and found is none { break }
    @are_repeats.push(found is some(identity) and not seen.add(identity))
  }
}

// Returns none if the file is missing.
fn identity_of(path: Path?) -> Identity? {
  stat = if path is some(name) {
    try io.stat(name)
  } else {
    stdin_stat() else return :unknown_stdin
  }

  :file(stat.device, stat.inode)
}

fn stdin_stat() -> io.Stat? {
  if Stdin.stat_file() is :ok(stat) { return stat }

  // That leaves out a named pipe, and a file that's open for writing too. Standard input can still
  // be read on a system where this name doesn't work.
  io.stat("/dev/stdin") catch _ { none }
}
