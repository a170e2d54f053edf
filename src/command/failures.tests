// Input that changes during a run, a disk that's full and a reader that goes away.
import sim
import server/scenarios { CommandResult, run_command, set_disk_fault, start_command, write_file }
import ./tool { by_order, header, no_baskets, refusal, with_tool }

// Runs the tool on a file of `before`, which is written over in place with `after` just ahead of
// one of the tool's file operations. Returns none if it doesn't get that far.
fn run_during_rewrite(
  operation: Int,
  before: Str,
  after: Str,
  options: Str = "",
) -> CommandResult? {
  write_file("in", before)
  (result, rewrite) = sim.pause_at_file_operation(
    operation,
    1m,
    () => run_command("-m 1 --memory 1M {options} in"),
    _ => write_file("in", after),
  )

  if rewrite is none { none } else { result }
}

const file_changed = refusal(2, `"in": it has changed since it was read`)

// The result for `count` baskets that all have the same two products.
fn only_pair(a: Str, b: Str, count: Int) -> CommandResult {
  if count == 0 { return no_baskets }
  totals = "{count},{count},{count},1.000\n"
  CommandResult { stdout: header + "{a},{b},{totals}{b},{a},{totals}" }
}

// From an empty file, through one that's less than a chunk, to one of several.
type Kilobytes = Int where 0 <= it <= 40

test "a file that's written over during a run isn't mixed with its new baskets" with scenarios {
  (before, after) = ("a,b\n".repeat(9000), "c,d\n".repeat(9000))
  with_tool(() => {
    var operation = 1
    while run_during_rewrite(operation, before, after) is some(result) {
      expect [only_pair("a", "b", 9000), only_pair("c", "d", 9000), file_changed].has(result)
      operation += 1
    }
  })
}

test "whenever a file changes, and to whatever size, a report is of one whole version" (
  size_before: Kilobytes,
  size_after: Kilobytes,
) with scenarios {
  set_time_limit(120s)
  (count_before, count_after) = (250 * size_before, 250 * size_after)
  (before, after) = ("a,b\n".repeat(count_before), "c,d\n".repeat(count_after))
  allowed = [only_pair("a", "b", count_before), only_pair("c", "d", count_after), file_changed]
  with_tool(() => {
    var operation = 1
    while run_during_rewrite(operation, before, after) is some(result) {
      expect allowed.has(result)
      operation += 1
    }
  })
}

test "a growing file isn't blamed for the line that's being written" with scenarios {
  line = "\"Oud, Intense\",\"Rose de Mai\"\n"
  cut_short = line + "\"Oud, Intense\",\"Rose d"
  bad_quotes = refusal(1, "line 2: a quoted name must end at its closing quote")
  with_tool(() => {
    write_file("baskets.csv", cut_short)
    expect run_command("-m 1 baskets.csv") == bad_quotes

    var results = List<CommandResult>()
    while run_during_rewrite(results.size + 1, cut_short, line + line) is some(result) {
      results.push(result)
    }

    // The line may be finished before the file is opened, or while it's read.
    results.dedup()
    expect results == [only_pair("\"Oud, Intense\"", "Rose de Mai", 2), file_changed]
  })
}

test "an export that changes during a run is neither mixed up nor blamed for a bad row"
    with scenarios {
  before = "order,product\n" + "1,a\n1,b\n".repeat(2500)
  after = "product,order"
    + each("\n" + "c,1\nd,1\n".repeat(2500), ",note\n" + "c,1,\nd,1,\n".repeat(2500))
  with_tool(() => {
    var operation = 1
    while run_during_rewrite(operation, before, after, by_order) is some(result) {
      expect [only_pair("a", "b", 1), only_pair("c", "d", 1), file_changed].has(result)
      operation += 1
    }
  })
}

test "a full disk gets a message and no report" with scenarios {
  with_tool(() => {
    set_disk_fault(:full)
    result = run_command("-m 2 in")
    expect result.exit_code == 3 and result.stdout == ""
    expect result.stderr.starts_with("together: can't use a temporary file: ")
  })
}

test "a reader that goes away ends the tool with 141" with scenarios {
  with_tool(() => {
    process = start_command("in")
    process.close_output()
    expect process.wait_for_exit(1m) == 141
  })
}
