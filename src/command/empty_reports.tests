// The reason that's given when a report lists no pair.
import server/scenarios { run_command, start_command, write_file }
import ../lines { Separator }
import ../model
import ./tool {
  Small, by_order, model_result, no_baskets, only_singles, single_orders, too_large, too_rare,
  with_returns, with_tool,
}

// Most of these have no pair, so each reason for an empty report is common.
table Sparse | names: List<Text> {
  blank      | []
  rose       | ["rose"]
  rose_twice | ["rose", "rose"]
  oud        | ["oud"]
  both       | ["rose", "oud"]
  other_pair | ["iris", "rose", "iris"]
}

type FewBaskets = List<Sparse> where it.size <= 6

test "a report with no pairs says why" with scenarios {
  with_tool(() => {
    write_file("baskets.csv", "Rose;Oud\nRose;Oud\nIris;Musk\n")
    expect run_command("-m 2 baskets.csv") == only_singles("comma")
    expect run_command("-m 1", input: "Rose,Rose\nOud\n") == only_singles("comma")
    expect run_command("-s tab in") == only_singles("tab")
    expect run_command("-m 3 -s semicolon baskets.csv") == too_rare(3)
    expect run_command("", input: "\n , ,\r\n") == no_baskets
  })
}

test "a report of exports with no pairs says why" with scenarios {
  input = "line,order,product\n1,A,Rose\n2,A,Oud\n"
  returned = "order,product,qty\nA,Rose,1\nA,Oud,1\nA,Oud,-1\n"
  with_tool(() => {
    expect run_command("--order-column line --product-column product -m 1", input: input)
      == single_orders
    expect run_command(by_order, input: input) == too_rare(5)
    expect run_command(by_order) == no_baskets
    expect run_command(with_returns, input: returned) == single_orders
    expect run_command(with_returns, input: returned + "A,Rose,-1") == no_baskets
  })
}

test "an empty report blames --max-basket just if that took all of the pairs" with scenarios {
  with_tool(() => {
    for (input, expected) in [
      ("a,b,c", too_large),
      ("a,b,c\na,a", too_large),
      ("a,b,c\na,b", too_rare(2)),
      ("a,a,a", only_singles("comma")),
      (",,,", no_baskets),
    ] {
      expect run_command("--max-basket 2 -m 2", input: input) == expected
    }

    expect run_command("--max-basket 2 -m 1", input: "Rose,Oud,Iris\nMusk\n") == too_large
    expect run_command("{by_order} --max-basket 2", input: "order,product\n1,a\n2,a\n1,b\n1,c")
      == too_large
  })
}

test "an empty report has its true reason, whatever the separator, boundary and memory" (
  baskets: FewBaskets,
  min_count: Small,
  written_with: Separator,
  separator: Separator,
) with scenarios {
  // With the least memory, the blank lines put the baskets in different chunks.
  input =
    baskets.map(basket => basket.names.join("{Char(written_with.byte)}")).join("\n".repeat(3000))
  expected = model_result(model.baskets_in(input, separator.byte), min_count, 5, separator)
  with_tool(() => {
    write_file("in", input)
    for options in ["in", "--dense 0 in", "--dense 2 --memory 1M in", "--memory 1M -"] {
      expect run_command("-m {min_count} -s {separator.name} {options}", input: input) == expected
    }
  })
}

test "an empty report's reason comes after --stats, and only if the header was printed"
    with scenarios {
  with_tool(() => {
    expect run_command("--stats in").stderr.ends_with("bands\n" + too_rare(5).stderr)

    process = start_command("in")
    process.close_output()
    expect process.wait_for_exit(1m) == 141 and process.stderr() == ""
  })
}
