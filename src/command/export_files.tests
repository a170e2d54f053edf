// A shop's exports, which have a header and a row for each order line.
import server/scenarios { CommandResult, run_command, write_file }
import ../model
import ./tool {
  Scent, Small, by_order, model_result, only_singles, refusal, report_of, single_orders,
  with_returns, with_tool,
}

type Change = Int where -2 <= it <= 3
data OrderLine { order: Small, scent: Scent, quantity: Change, is_piped: Bool }

fn export_of(sales: [OrderLine]) -> Text {
  "order,product,qty\n" + sales.map(row => "{row.order},{row.scent.name},{row.quantity}\n").join("")
}

fn second_header(line_number: Int, file: Str = "") -> CommandResult {
  refusal(
    1,
    "{file}line {line_number}: this row is a second header; give the exports as separate files",
  )
}

test "an export has gift notes, shipping and a total" with scenarios {
  input = """
    \u{feff}date,order,product,note
    1 May,7,Rose,
    1 May,007,Rose,
    1 May,8,"Oud, Intense","Wrap it.
    1 May,7,Musk,""please\"\"\"
    ,,,
    2 May,8,,shipping
    2 May, 7 ,"Oud, Intense",
    2 May,8,Rose,
    2 May,7,Rose,
    3 May,9,Iris,
    ,,,total

    """
  with_tool(() => {
    expect run_command("{by_order} -m 1", input: input.replace("\n", "\r\n"))
      == report_of("Rose,\"Oud, Intense\",2,3,2,1.333\n\"Oud, Intense\",Rose,2,2,3,1.333")
  })
}

test "returns cancel sales in another file, whose columns are elsewhere" with scenarios {
  with_tool(() => {
    write_file(
      "01.csv",
      "order,product,qty\nA,Rose,2\nA,Oud,1\nB,Rose,1\nB,Iris,1\nC,Musk,1\nD,Iris,1\nD,Oud,0\nD,,n/a",
    )
    write_file("empty.csv", "")
    write_file(
      "02.csv",
      """
        qty,why,product,order
        -1,return,Rose,A
        -1,return,Iris,B
        1,swap,Oud,B
        -1,return,Musk,C
        -3,return,Rose,Z

        """,
    )

    command = "{with_returns} -m 1 02.csv empty.csv 01.csv"
    expect run_command(command) == report_of("Oud,Rose,2,2,2,1.500\nRose,Oud,2,2,2,1.500")
    expect run_command("{command} --stats")
      == run_command("-m 1 --stats", input: "Rose,Oud\nRose,Oud\nIris")
  })
}

test "with no column of quantities, each row with a product is a sale" with scenarios {
  with_tool(() => {
    write_file(
      "sales.csv",
      """

        Order No;Item;qty;Price
        1;Rose;1;9,50
        2;Rose;1;9,50
        3;Oud;x;20,00
        1;Oud;1;20,00
        2;Iris;-1;-7,00

        """,
    )

    columns = "--order-column 'Order No' --product-column Item"
    expect run_command("{columns} -s semicolon -m 1 -t 1 --dense 0 sales.csv")
      == report_of("Oud,Rose,1,2,2,0.750\nRose,Iris,1,2,1,1.500\nIris,Rose,1,1,2,1.500")
  })
}

test "exports give what their orders would as one basket to a line" (
  sales: List<OrderLine>,
  has_quantity: Bool,
) with scenarios {
  baskets = model.baskets_of(sales.map(row => model.Sale {
    order: "{row.order}",
    product: row.scent.name,
    quantity: if has_quantity { row.quantity } else { 1 },
  }))

  columns = if has_quantity { with_returns } else { by_order }
  as_lines = model_result(baskets, 1, 2)
  expected = if as_lines == only_singles("comma") { single_orders } else { as_lines }
  input = export_of(sales.filter(row => row.is_piped))
  with_tool(() => {
    write_file("in", export_of(sales.filter(row => not row.is_piped)))
    for options in ["in -", "--dense 0 - in", "--dense 2 --memory 1M in -"] {
      expect run_command("{columns} -m 1 -t 2 {options}", input: input) == expected
    }
  })
}

test "an export that's given twice is read once, but a copy of it counts" with scenarios {
  sold = "order,product,qty\n1,Rose,1\n1,Oud,1\n2,Iris,1\n2,Oud,1\n3,Musk,1\n"
  returned = "order,product,qty\n1,Rose,-1\n"
  with_tool(() => {
    for path in ["01.csv", "north/01.csv", "south/01.csv"] { write_file(path, sold) }
    write_file("02.csv", returned)
    expect run_command("{with_returns} -m 1 01.csv 01.csv 02.csv")
      == report_of("Oud,Iris,1,2,1,1.500\nIris,Oud,1,1,2,1.500")
    expect run_command("{with_returns} -m 1 north/01.csv south/01.csv 02.csv") == report_of("""
      Oud,Iris,1,2,1,1.500
      Oud,Rose,1,2,1,1.500
      Iris,Oud,1,1,2,1.500
      Rose,Oud,1,1,2,1.500
      """)

    write_file("year/01.csv", "order,product,qty\n1,Rose,2\n1,Oud,1\n2,Iris,1\n")
    write_file("year/02.csv", returned)
    expect run_command("{with_returns} -m 1 year/02.csv year/01.csv ./year/02.csv")
      == report_of("Oud,Rose,1,1,1,2.000\nRose,Oud,1,1,1,2.000")
  })
}

test "standard input that's given twice is read once" with scenarios {
  input = "order,product,qty\n1,Rose,1\n1,Oud,1\n1,Iris,1\n2,Musk,1\n"
  with_tool(() => {
    write_file("02.csv", "order,product,qty\n1,Rose,-1\n")
    expect run_command("{with_returns} -m 1 - 02.csv -", input: input)
      == report_of("Iris,Oud,1,1,1,2.000\nOud,Iris,1,1,1,2.000")
  })
}

test "a missing export comes before a bad row in a later one" with scenarios {
  with_tool(() => {
    write_file("01.csv", "order,product,qty\n1,Rose,1\n1,Oud,1\n1,Iris,1\n2,Musk,1\n")
    write_file("03.csv", "order,product,qty\n,Rose,1\n")
    expect run_command("{with_returns} -m 1 01.csv missing.csv 03.csv")
      == refusal(2, `"missing.csv": no such file or folder`)
  })
}

test "the first bad row of the first bad export is named, and there's no report" with scenarios {
  with_tool(() => {
    write_file("a.csv", "order,product,qty\n1,Rose,1\n1,Oud,1\n")
    write_file(
      "b.csv",
      "order,product,qty,note\n2,Rose,1,\"two\nlines\"\n2,Oud, Intense,1,\"two\nmore\"\n3,Iris,1.5,\n",
    )
    expect run_command("{with_returns} a.csv b.csv")
      == refusal(1, `"b.csv": line 4: the header has 4 fields, but this row has 5`)
    expect run_command("{with_returns} a.csv x b.csv") == refusal(2, `"x": no such file or folder`)

    write_file("a.csv", "order,product,qty\n1,Rose,1\n1,Oud,1\n2,Iris,1.0\n")
    write_file("b.csv", "order,product,qty\n,Rose,1\n")
    expect run_command("{with_returns} -m 1 a.csv b.csv") == refusal(
      1,
      `"a.csv": line 4: a quantity must be one to nine digits, with an optional minus sign`,
    )
    expect run_command("{with_returns} b.csv x a.csv")
      == refusal(1, `"b.csv": line 2: a row with a product must have an order`)
  })
}

test "a message names the column that's at fault" with scenarios {
  with_tool(() => {
    expect run_command(
      "--order-column order --product-column SKU",
      input: "order,sku\n1,Rose\n1,Oud\n",
    ) == refusal(1, `line 1: the header has no column "SKU"`)
    expect run_command(`--order-column '5" vial' --product-column a`, input: "a")
      == refusal(1, `line 1: the header has no column "5" vial"`)
    expect run_command("--order-column ' Nº ' --product-column a", input: "\nNº,a,Nº")
      == refusal(1, `line 2: the header has the column "Nº" more than once`)
    expect run_command(with_returns, input: "order,product,qty\n1,Rose,\"1\n\"")
      == refusal(1, `line 2: a field in the column "qty" can't span lines`)
  })
}

test "a second header is refused, whatever its columns" with scenarios {
  with_tool(() => {
    joined = "order,product\n1,Rose\n1,Oud\nproduct,order\nRose,2\nOud,2\nRose,3\nOud,3\n"
    expect run_command("{by_order} -m 1", input: joined) == second_header(4)

    write_file("01.csv", "order,product\n1,Rose\n1,Oud\n")
    write_file(
      "rest.csv",
      "\u{feff}order,product,note,date\r\n2,Rose,\"Wrap it,\r\nplease\",1 May\r\n2,Oud,,1 May\r\n"
        + "\u{feff}date,,\"product\", order \r\n2 June,,Rose,3\r\n",
    )
    expect run_command("{by_order} -m 1 01.csv rest.csv") == second_header(5, `"rest.csv": `)

    wider = "order;product;qty\n1;Rose;1\n1;Oud;1\ndate;qty;order;note;product\n2 June;1;2;;Rose\n"
    expect run_command("{with_returns} -s semicolon -m 1", input: wider) == second_header(4)
  })
}

test "a row with just one column's name is ordinary data" with scenarios {
  input = """
    order,product,note
    1,Rose,order
    1,Oud,"order,product"
    order,Rose,order
    order,Oud,Product
    2,product,product

    """
  with_tool(() => {
    expect run_command("{by_order} -m 1", input: input)
      == report_of("Oud,Rose,2,2,2,1.500\nRose,Oud,2,2,2,1.500")
  })
}
