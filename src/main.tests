// The report and the options. The command's other tests are in src/command, by subject.
import server/scenarios { CommandResult, run_command }
import ./command/tool {
  Scent, Small, by_order, header, model_result, names_of, no_baskets, only_singles, refusal,
  report_of, sample, sample_report, too_rare, with_tool,
}

test "a report that was worked out by hand" with scenarios {
  with_tool(() => {
    expect run_command("-m 2 in") == CommandResult { stdout: sample_report }
    expect run_command("-m 2 -", input: sample) == CommandResult { stdout: sample_report }
    expect run_command("in") == too_rare(5)
    expect run_command("") == no_baskets
    expect run_command("-m 1 -s space", input: "1 2").stdout
      == header + "1,2,1,1,1,1.000\n2,1,1,1,1,1.000\n"
  })
}

test "the report matches the model's, wherever the boundary is" (
  baskets: List<List<Scent>>,
  min_count: Small,
  top: Small,
) with scenarios {
  named = names_of(baskets)
  input = named.map(basket => basket.join(",")).join("\n")
  expected = model_result(named, min_count, top)
  with_tool(() => {
    expect run_command("-m {min_count} -t {top}", input: input) == expected
    for dense in 0..=Scent.all.size + 1 {
      expect run_command("-m {min_count} -t {top} --dense {dense}", input: input) == expected
    }
  })
}

test "--all lists more than --top would" with scenarios {
  with_tool(() => {
    expect run_command("-m 1", input: "a,b,c,d,e,f,g,h").stdout.lines().size == 1 + 8 * 5
    expect run_command("-m 1 --all", input: "a,b,c,d,e,f,g,h").stdout.lines().size == 1 + 8 * 7
    expect run_command("--all -t 1 -m 1 -s space", input: "Rose Oud  Iris\nRose Oud\nRose\n")
      == report_of("""
        Rose,Oud,2,3,2,1.000
        Rose,Iris,1,3,1,1.000
        Oud,Iris,1,2,1,1.500
        Oud,Rose,2,2,3,1.000
        Iris,Oud,1,1,2,1.500
        Iris,Rose,1,1,3,1.000
        """)
  })
}

test "a pair needs five baskets by default" with scenarios {
  with_tool(() => {
    expect run_command("", input: "Rose,Oud,Iris\n".repeat(4) + "Rose,Oud\nMusk\n")
      == report_of("Oud,Rose,5,5,5,1.200\nRose,Oud,5,5,5,1.200")
  })
}

test "a lift that's halfway between two thousandths rounds up" with scenarios {
  with_tool(() => {
    expect run_command("-m 1", input: "Rose,Oud\nRose\nRose\nRose\nOud\nOud\nOud\nIris\nIris\n")
      == report_of("Oud,Rose,1,4,4,0.563\nRose,Oud,1,4,4,0.563")
  })
}

test "the report has commas whatever the separator, and keeps each name as it came" with scenarios {
  with_tool(() => {
    expect run_command("-m 1 -s tab", input: "rose\t5\" vial\nRose\tOud, Intense\n")
      == report_of("""
        "5"" vial",rose,1,1,1,2.000
        "Oud, Intense",Rose,1,1,1,2.000
        Rose,"Oud, Intense",1,1,1,2.000
        rose,"5"" vial",1,1,1,2.000
        """)
  })
}

test "--stats says where the boundary is" with scenarios {
  with_tool(() => {
    stderr = """
      baskets: 6
      products: 5
      too rare: 1
      dense: 2 in 1 tile
      spilled: 2 in 2 bands

      """
    expect run_command("-m 2 --dense 2 --stats in")
      == CommandResult { stdout: sample_report, stderr }
  })
}

test "bad input and bad options get a message and no report" with scenarios {
  with_tool(() => {
    expect run_command("", input: "a,b\n\"c")
      == refusal(1, "line 2: a quoted name must end at its closing quote")
    expect run_command("x") == refusal(2, `"x": no such file or folder`)
    expect run_command("-m 0 in").exit_code == 2
    expect run_command("--top 0 in").exit_code == 2
    expect run_command("--help").stdout.contains("(256M by default)")
  })
}

test "a triangle that wouldn't fit in --memory is refused" with scenarios {
  input = List.filled_by(800, i => "{i}\n").join("")
  with_tool(() => {
    expect run_command("-m 1 --memory 1M --dense 725", input: input)
      == refusal(2, "--dense can be at most 724 with this much --memory")
    expect run_command("-m 1 --memory 1M --dense 724", input: input) == only_singles("comma")
    expect run_command("-m 2 --memory 1M --dense 725 in") == CommandResult { stdout: sample_report }
    expect run_command("--memory 1023K in").exit_code == 2
  })
}

test "the columns' options go together, and only they allow several files" with scenarios {
  with_tool(() => {
    for (options, message) in [
      ("--order-column order --quantity-column qty", "exports need both"),
      ("--order-column order", "exports need both"),
      ("--product-column product", "exports need both"),
      ("--product-column product --quantity-column qty", "exports need both"),
      ("--quantity-column qty", "exports need both"),
      ("--order-column '' --product-column product", "can't be empty"),
      (by_order + " --quantity-column ' '", "can't be empty"),
      ("--order-column order --product-column order", "named twice"),
      (by_order + " --quantity-column order", "named twice"),
      (by_order + " --quantity-column ' product'", "named twice"),
      ("in in", "too many arguments for [FILE]: expected at most 1 (see --help)"),
    ] {
      result = run_command(options, input: "order,product,qty\n1,Rose,1\n1,Oud,1\n")
      expect result.exit_code == 2 and result.stdout == "" and result.stderr.contains(message)
    }
  })
}

test "--max-basket takes a whole number of at least 2" with scenarios {
  with_tool(() => {
    for value in ["1", "0", "-3", "2.5", "many", "''", "", "9223372036854775808"] {
      result = run_command("--max-basket {value}", input: "Rose,Oud\n")
      expect result.exit_code == 2 and result.stdout == ""
      expect result.stderr.contains("--max-basket")
    }
  })
}
