// Leaving out the baskets that are over --max-basket.
import server/scenarios { CommandResult, run_command, write_file }
import ./tool {
  Scent, Small, by_order, misplaced_cr, model_result, names_of, report_of, with_returns, with_tool,
}

type Limit = Int where 2 <= it <= 6

test "a basket is left out if it has more different products than --max-basket" with scenarios {
  with_tool(() => {
    input = "Rose,Oud\nRose,Oud,Iris\nRose,Oud,Iris,Musk\nIris\n"
    expect run_command("--max-basket 3 -m 1", input: input) == report_of("""
      Iris,Oud,1,2,2,0.750
      Iris,Rose,1,2,2,0.750
      Oud,Rose,2,2,2,1.500
      Oud,Iris,1,2,2,0.750
      Rose,Oud,2,2,2,1.500
      Rose,Iris,1,2,2,0.750
      """)

    write_file(
      "baskets.csv",
      "Rose, Rose,,\"Rose\",Oud,Oud,\r\n\"Oud, Intense\",Rose\r\nMusk\r\nIris,Musk,Iris,Rose",
    )
    expect run_command("--max-basket 2 -m 1 baskets.csv") == report_of("""
      Rose,Oud,1,2,1,1.500
      Rose,"Oud, Intense",1,2,1,1.500
      Oud,Rose,1,1,2,1.500
      "Oud, Intense",Rose,1,1,2,1.500
      """)
  })
}

test "an order's size is that of its basket in all files, after any returns" with scenarios {
  with_tool(() => {
    write_file(
      "01.csv",
      "order,product,qty\nA,Rose,1\nB,Rose,1\nA,Oud,1\nB,Oud,1\nB,Iris,1\n"
        + "C,Rose,12\nC,Oud,6\nC,,1\nD,Musk,1\n",
    )
    write_file("02.csv", "qty,product,order\n1,Musk,A\n-1,Iris,B\n1,Rose,C\n")
    expect run_command("{with_returns} --max-basket 2 -m 1 01.csv 02.csv")
      == report_of("Oud,Rose,2,2,2,1.500\nRose,Oud,2,2,2,1.500")

    result = run_command("{by_order} --max-basket 2 -m 1 --stats 01.csv 02.csv")
    expect CommandResult { ..result, stderr: "" }
      == report_of("Oud,Rose,1,1,1,2.000\nRose,Oud,1,1,1,2.000")
    expect result.stderr.starts_with("baskets: 2\ntoo large: 2\nproducts: 3\n")
  })
}

test "with --max-basket, the report is the model's for the baskets that stay" (
  baskets: List<List<Scent>>,
  min_count: Small,
  limit: Limit,
) with scenarios {
  named = names_of(baskets)
  input = named.map(basket => basket.join(",")).join("\n")
  expected = model_result(named, min_count, 5, max_basket: limit)
  with_tool(() => {
    write_file("in", input)
    for options in ["in", "--dense 0 -", "--dense 2 --memory 1M in"] {
      expect run_command("--max-basket {limit} -m {min_count} {options}", input: input) == expected
    }
  })
}

test "--stats says how many baskets were too large, and then describes only the rest"
    with scenarios {
  input =
    "Iris,Musk,Amber\nRose,Oud\nIris,Musk,Oud\nIris,Musk,Oud,Amber\nIris,Musk\nRose,Oud\nRose\n"
  stderr = """
    baskets: 4
    too large: 3
    products: 4
    too rare: 2
    dense: 0 in 0 tiles
    spilled: 2 in 1 band

    """
  with_tool(() => {
    expect run_command("--max-basket 2 -m 2 --dense 0 --stats", input: input)
      == CommandResult { ..report_of("Rose,Oud,2,3,2,1.333\nOud,Rose,2,2,3,1.333"), stderr }

    write_file("in", "Rose,Oud,Iris,Musk\nRose,Oud\nIris\n")
    expect run_command("--max-basket 1000000 -m 2 --stats in") == CommandResult {
      ..report_of("Oud,Rose,2,2,2,1.500\nRose,Oud,2,2,2,1.500"),
      stderr: run_command("-m 2 --stats in").stderr.replace("products:", "too large: 0\nproducts:"),
    }
  })
}

test "a bad line stops the run even if its basket is too large" with scenarios {
  with_tool(() => {
    expect run_command("--max-basket 2 -m 1", input: "a,b\na,b,c,d\re") == misplaced_cr(2)
  })
}
