// The report and the options. The command's other tests are in src/command, by subject.
import server/scenarios { CommandResult, run_command }
import ./command/tool {
  Scent, Small, by_order, header, model_result, names_of, no_baskets, only_singles, refusal, sample,
  sample_report, too_rare, with_tool,
}

test "a report that was worked out by hand" with scenarios {
  with_tool(() => {
    expect run_command("-m 2 in") == CommandResult { stdout: sample_report }
    expect run_command("-m 2 -", input: sample) == CommandResult { stdout: sample_report }
    expect run_command("in") == too_rare(5)
    expect run_command("") == no_baskets
    expect run_command("-m 1 -s space", input: "1 2").stdout
      == header + "1,2,1,1,1,1.000\n2,1,1,1,1,1.000\n"
  })
}

test "the report matches the model's, wherever the boundary is" (
  baskets: List<List<Scent>>,
  min_count: Small,
  top: Small,
) with scenarios {
  named = names_of(baskets)
  input = named.map(basket => basket.join(",")).join("\n")
  expected = model_result(named, min_count, top)
  with_tool(() => {
    expect run_command("-m {min_count} -t {top}", input: input) == expected
    for dense in 0..=Scent.all.size + 1 {
      expect run_command("-m {min_count} -t {top} --dense {dense}", input: input) == expected
    }
  })
}

test "--all lists more than --top would" with scenarios {
  with_tool(() => {
    expect run_command("-m 1", input: "a,b,c,d,e,f,g,h").stdout.lines().size == 1 + 8 * 5
    expect run_command("-m 1 --all", input: "a,b,c,d,e,f,g,h").stdout.lines().size == 1 + 8 * 7
  })
}

test "--stats says where the boundary is" with scenarios {
  with_tool(() => {
    stderr = """
      baskets: 6
      products: 5
      too rare: 1
      dense: 2 in 1 tile
      spilled: 2 in 2 bands

      """
    expect run_command("-m 2 --dense 2 --stats in")
      == CommandResult { stdout: sample_report, stderr }
  })
}

test "bad input and bad options get a message and no report" with scenarios {
  with_tool(() => {
    expect run_command("", input: "a,b\n\"c")
      == refusal(1, "line 2: a quoted name must end at its closing quote")
    expect run_command("x") == refusal(2, `"x": no such file or folder`)
    expect run_command("-m 0 in").exit_code == 2
    expect run_command("--top 0 in").exit_code == 2
    expect run_command("--help").stdout.contains("(256M by default)")
  })
}

test "a triangle that wouldn't fit in --memory is refused" with scenarios {
  input = List.filled_by(800, i => "{i}\n").join("")
  with_tool(() => {
    expect run_command("-m 1 --memory 1M --dense 725", input: input)
      == refusal(2, "--dense can be at most 724 with this much --memory")
    expect run_command("-m 1 --memory 1M --dense 724", input: input) == only_singles("comma")
    expect run_command("-m 2 --memory 1M --dense 725 in") == CommandResult { stdout: sample_report }
    expect run_command("--memory 1023K in").exit_code == 2
  })
}

test "the columns' options go together, and only they allow several files" with scenarios {
  with_tool(() => {
    for (options, message) in [
      ("--order-column order --quantity-column qty", "exports need both"),
      ("--order-column order", "exports need both"),
      ("--product-column product", "exports need both"),
      ("--product-column product --quantity-column qty", "exports need both"),
      ("--quantity-column qty", "exports need both"),
      ("--order-column '' --product-column product", "can't be empty"),
      (by_order + " --quantity-column ' '", "can't be empty"),
      ("--order-column order --product-column order", "named twice"),
      (by_order + " --quantity-column order", "named twice"),
      (by_order + " --quantity-column ' product'", "named twice"),
      ("in in", "too many arguments for [FILE]: expected at most 1 (see --help)"),
    ] {
      result = run_command(options, input: "order,product,qty\n1,Rose,1\n1,Oud,1\n")
      expect result.exit_code == 2 and result.stdout == "" and result.stderr.contains(message)
    }
  })
}

test "--max-basket takes a whole number of at least 2" with scenarios {
  with_tool(() => {
    for value in ["1", "0", "-3", "2.5", "many", "''", "", "9223372036854775808"] {
      result = run_command("--max-basket {value}", input: "Rose,Oud\n")
      expect result.exit_code == 2 and result.stdout == ""
      expect result.stderr.contains("--max-basket")
    }
  })
}
