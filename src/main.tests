// These tests run the real main on a simulated machine.
import sim
import server/scenarios { CommandResult, run_command, set_disk_fault, start_command, write_file }
import ./command/tool {
  Scent, Small, by_order, header, misplaced_cr, model_result, names_of, no_baskets, only_singles,
  refusal, report_of, sample, sample_report, single_orders, too_large, too_rare, with_returns,
  with_tool,
}
import ./model

test "a report that was worked out by hand" with scenarios {
  with_tool(() => {
    expect run_command("-m 2 in") == CommandResult { stdout: sample_report }
    expect run_command("-m 2 -", input: sample) == CommandResult { stdout: sample_report }
    expect run_command("in") == too_rare(5)
    expect run_command("") == no_baskets
    expect run_command("-m 1 -s space", input: "1 2").stdout
      == header + "1,2,1,1,1,1.000\n2,1,1,1,1,1.000\n"
  })
}

test "a report with no pairs says why" with scenarios {
  with_tool(() => {
    write_file("baskets.csv", "Rose;Oud\nRose;Oud\nIris;Musk\n")
    expect run_command("-m 2 baskets.csv") == only_singles("comma")
    expect run_command("-m 1", input: "Rose,Rose\nOud\n") == only_singles("comma")
    expect run_command("-s tab in") == only_singles("tab")
    expect run_command("-m 3 -s semicolon baskets.csv") == too_rare(3)
    expect run_command("", input: "\n , ,\r\n") == no_baskets
  })
}

test "--all lists more than --top would" with scenarios {
  with_tool(() => {
    expect run_command("-m 1", input: "a,b,c,d,e,f,g,h").stdout.lines().size == 1 + 8 * 5
    expect run_command("-m 1 --all", input: "a,b,c,d,e,f,g,h").stdout.lines().size == 1 + 8 * 7
  })
}

test "the report matches the model's, wherever the boundary is" (
  baskets: List<List<Scent>>,
  min_count: Small,
  top: Small,
) with scenarios {
  named = names_of(baskets)
  input = named.map(basket => basket.join(",")).join("\n")
  expected = model_result(named, min_count, top)
  with_tool(() => {
    expect run_command("-m {min_count} -t {top}", input: input) == expected
    for dense in 0..=Scent.all.size + 1 {
      expect run_command("-m {min_count} -t {top} --dense {dense}", input: input) == expected
    }
  })
}

// Most of these have no pair, so each reason for an empty report is common.
table Sparse | names: List<Text> {
  blank      | []
  rose       | ["rose"]
  rose_twice | ["rose", "rose"]
  oud        | ["oud"]
  both       | ["rose", "oud"]
  other_pair | ["iris", "rose", "iris"]
}

type FewBaskets = List<Sparse> where it.size <= 6

test "an empty report has its true reason, whatever the separator, boundary and memory" (
  baskets: FewBaskets,
  min_count: Small,
  written_with: Separator,
  separator: Separator,
) with scenarios {
  // With the least memory, the blank lines put the baskets in different chunks.
  input =
    baskets.map(basket => basket.names.join("{Char(written_with.byte)}")).join("\n".repeat(3000))
  expected = model_result(model.baskets_in(input, separator.byte), min_count, 5, separator)
  with_tool(() => {
    write_file("in", input)
    for options in ["in", "--dense 0 in", "--dense 2 --memory 1M in", "--memory 1M -"] {
      expect run_command("-m {min_count} -s {separator.name} {options}", input: input) == expected
    }
  })
}

test "bad input and bad options get a message and no report" with scenarios {
  with_tool(() => {
    expect run_command("", input: "a,b\n\"c")
      == refusal(1, "line 2: a quoted name must end at its closing quote")
    expect run_command("x") == refusal(2, `"x": no such file or folder`)
    expect run_command("-m 0 in").exit_code == 2
    expect run_command("--top 0 in").exit_code == 2
    expect run_command("--help").stdout.contains("(256M by default)")
  })
}

test "--stats says where the boundary is" with scenarios {
  with_tool(() => {
    stderr = """
      baskets: 6
      products: 5
      too rare: 1
      dense: 2 in 1 tile
      spilled: 2 in 2 bands

      """
    expect run_command("-m 2 --dense 2 --stats in")
      == CommandResult { stdout: sample_report, stderr }
  })
}

test "an empty report's reason comes after --stats, and only if the header was printed"
    with scenarios {
  with_tool(() => {
    expect run_command("--stats in").stderr.ends_with("bands\n" + too_rare(5).stderr)

    process = start_command("in")
    process.close_output()
    expect process.wait_for_exit(1m) == 141 and process.stderr() == ""
  })
}

test "a triangle that wouldn't fit in --memory is refused" with scenarios {
  input = List.filled_by(800, i => "{i}\n").join("")
  with_tool(() => {
    expect run_command("-m 1 --memory 1M --dense 725", input: input)
      == refusal(2, "--dense can be at most 724 with this much --memory")
    expect run_command("-m 1 --memory 1M --dense 724", input: input) == only_singles("comma")
    expect run_command("-m 2 --memory 1M --dense 725 in") == CommandResult { stdout: sample_report }
    expect run_command("--memory 1023K in").exit_code == 2
  })
}

test "the columns' options go together, and only they allow several files" with scenarios {
  with_tool(() => {
    for (options, message) in [
      ("--order-column order --quantity-column qty", "exports need both"),
      ("--order-column order", "exports need both"),
      ("--product-column product", "exports need both"),
      ("--product-column product --quantity-column qty", "exports need both"),
      ("--quantity-column qty", "exports need both"),
      ("--order-column '' --product-column product", "can't be empty"),
      (by_order + " --quantity-column ' '", "can't be empty"),
      ("--order-column order --product-column order", "named twice"),
      (by_order + " --quantity-column order", "named twice"),
      (by_order + " --quantity-column ' product'", "named twice"),
      ("in in", "too many arguments for [FILE]: expected at most 1 (see --help)"),
    ] {
      result = run_command(options, input: "order,product,qty\n1,Rose,1\n1,Oud,1\n")
      expect result.exit_code == 2 and result.stdout == "" and result.stderr.contains(message)
    }
  })
}

test "a report of exports with no pairs says why" with scenarios {
  input = "line,order,product\n1,A,Rose\n2,A,Oud\n"
  returned = "order,product,qty\nA,Rose,1\nA,Oud,1\nA,Oud,-1\n"
  with_tool(() => {
    expect run_command("--order-column line --product-column product -m 1", input: input)
      == single_orders
    expect run_command(by_order, input: input) == too_rare(5)
    expect run_command(by_order) == no_baskets
    expect run_command(with_returns, input: returned) == single_orders
    expect run_command(with_returns, input: returned + "A,Rose,-1") == no_baskets
  })
}

test "a basket is left out if it has more different products than --max-basket" with scenarios {
  with_tool(() => {
    input = "Rose,Oud\nRose,Oud,Iris\nRose,Oud,Iris,Musk\nIris\n"
    expect run_command("--max-basket 3 -m 1", input: input) == report_of("""
      Iris,Oud,1,2,2,0.750
      Iris,Rose,1,2,2,0.750
      Oud,Rose,2,2,2,1.500
      Oud,Iris,1,2,2,0.750
      Rose,Oud,2,2,2,1.500
      Rose,Iris,1,2,2,0.750
      """)

    write_file(
      "baskets.csv",
      "Rose, Rose,,\"Rose\",Oud,Oud,\r\n\"Oud, Intense\",Rose\r\nMusk\r\nIris,Musk,Iris,Rose",
    )
    expect run_command("--max-basket 2 -m 1 baskets.csv") == report_of("""
      Rose,Oud,1,2,1,1.500
      Rose,"Oud, Intense",1,2,1,1.500
      Oud,Rose,1,1,2,1.500
      "Oud, Intense",Rose,1,1,2,1.500
      """)
  })
}

test "--stats says how many baskets were too large, and then describes only the rest"
    with scenarios {
  input =
    "Iris,Musk,Amber\nRose,Oud\nIris,Musk,Oud\nIris,Musk,Oud,Amber\nIris,Musk\nRose,Oud\nRose\n"
  stderr = """
    baskets: 4
    too large: 3
    products: 4
    too rare: 2
    dense: 0 in 0 tiles
    spilled: 2 in 1 band

    """
  with_tool(() => {
    expect run_command("--max-basket 2 -m 2 --dense 0 --stats", input: input)
      == CommandResult { ..report_of("Rose,Oud,2,3,2,1.333\nOud,Rose,2,2,3,1.333"), stderr }

    write_file("in", "Rose,Oud,Iris,Musk\nRose,Oud\nIris\n")
    expect run_command("--max-basket 1000000 -m 2 --stats in") == CommandResult {
      ..report_of("Oud,Rose,2,2,2,1.500\nRose,Oud,2,2,2,1.500"),
      stderr: run_command("-m 2 --stats in").stderr.replace("products:", "too large: 0\nproducts:"),
    }
  })
}

test "an order's size is that of its basket in all files, after any returns" with scenarios {
  with_tool(() => {
    write_file(
      "01.csv",
      "order,product,qty\nA,Rose,1\nB,Rose,1\nA,Oud,1\nB,Oud,1\nB,Iris,1\n"
        + "C,Rose,12\nC,Oud,6\nC,,1\nD,Musk,1\n",
    )
    write_file("02.csv", "qty,product,order\n1,Musk,A\n-1,Iris,B\n1,Rose,C\n")
    expect run_command("{with_returns} --max-basket 2 -m 1 01.csv 02.csv")
      == report_of("Oud,Rose,2,2,2,1.500\nRose,Oud,2,2,2,1.500")

    result = run_command("{by_order} --max-basket 2 -m 1 --stats 01.csv 02.csv")
    expect CommandResult { ..result, stderr: "" }
      == report_of("Oud,Rose,1,1,1,2.000\nRose,Oud,1,1,1,2.000")
    expect result.stderr.starts_with("baskets: 2\ntoo large: 2\nproducts: 3\n")
  })
}

test "--max-basket takes a whole number of at least 2" with scenarios {
  with_tool(() => {
    for value in ["1", "0", "-3", "2.5", "many", "''", "", "9223372036854775808"] {
      result = run_command("--max-basket {value}", input: "Rose,Oud\n")
      expect result.exit_code == 2 and result.stdout == ""
      expect result.stderr.contains("--max-basket")
    }
  })
}

test "a bad line stops the run even if its basket is too large" with scenarios {
  with_tool(() => {
    expect run_command("--max-basket 2 -m 1", input: "a,b\na,b,c,d\re") == misplaced_cr(2)
  })
}

test "an empty report blames --max-basket just if that took all of the pairs" with scenarios {
  with_tool(() => {
    for (input, expected) in [
      ("a,b,c", too_large),
      ("a,b,c\na,a", too_large),
      ("a,b,c\na,b", too_rare(2)),
      ("a,a,a", only_singles("comma")),
      (",,,", no_baskets),
    ] {
      expect run_command("--max-basket 2 -m 2", input: input) == expected
    }

    expect run_command("{by_order} --max-basket 2", input: "order,product\n1,a\n2,a\n1,b\n1,c")
      == too_large
  })
}

type Limit = Int where 2 <= it <= 6

test "with --max-basket, the report is the model's for the baskets that stay" (
  baskets: List<List<Scent>>,
  min_count: Small,
  limit: Limit,
) with scenarios {
  named = names_of(baskets)
  input = named.map(basket => basket.join(",")).join("\n")
  expected = model_result(named, min_count, 5, max_basket: limit)
  with_tool(() => {
    write_file("in", input)
    for options in ["in", "--dense 0 -", "--dense 2 --memory 1M in"] {
      expect run_command("--max-basket {limit} -m {min_count} {options}", input: input) == expected
    }
  })
}
