// What the tests in this folder share. They run the real main on a simulated machine.
import server/scenarios { CommandResult }
import ../lines { Separator }
import ../main
import ../model

// Each test starts with these baskets in the file "in".
pub const sample = """
  Rose,Oud,Rose
  Rose,Oud,Iris
  Rose,Musk

  Iris,"Amber, Noir"
  Iris,"Amber, Noir",Rose
  Rose
  """

// Their report with `-m 2`.
pub const sample_report = """
  product,companion,together,product_baskets,companion_baskets,lift
  Rose,Oud,2,5,2,1.200
  Rose,Iris,2,5,3,0.800
  Iris,"Amber, Noir",2,3,2,2.000
  Iris,Rose,2,3,5,0.800
  "Amber, Noir",Iris,2,2,3,2.000
  Oud,Rose,2,2,5,1.200

  """

pub fn with_tool(scene: fn()) {
  scenarios.run(main.main, autostart: false, files: [("in", sample)], scene)
}

pub const by_order = "--order-column order --product-column product"
pub const with_returns = by_order + " --quantity-column qty"

pub const header = "product,companion,together,product_baskets,companion_baskets,lift\n"

pub fn report_of(lines: Str) -> CommandResult { CommandResult { stdout: header + lines + "\n" } }

fn empty_report(reason: Str) -> CommandResult {
  CommandResult { stdout: header, stderr: "together: {reason}\n" }
}

pub const no_baskets = empty_report("the input has no baskets")

pub fn only_singles(separator: Str) -> CommandResult {
  empty_report(
    "no basket has two different products with {separator} as the separator; try --separator"
  )
}

pub const single_orders =
  empty_report("no basket has two different products; try another --order-column")

pub const too_large =
  empty_report("every basket that has a pair was left out; try a higher --max-basket")

pub fn too_rare(min_count: Int) -> CommandResult {
  empty_report("no pair reaches the minimum count of {min_count}; try a lower --min-count")
}

pub fn refusal(exit_code: Int, message: Str) -> CommandResult {
  CommandResult { exit_code, stderr: "together: {message}\n" }
}

pub fn misplaced_cr(line_number: Int) -> CommandResult {
  refusal(1, "line {line_number}: lines must end with LF or CR LF, and a CR can't be anywhere else")
}

// With so few products, they often repeat and tie.
pub type Scent = rose | oud | iris | musk | amber | neroli
pub type Small = Int where 1 <= it <= 4

pub fn names_of(baskets: [List<Scent>]) -> List<List<Text>> {
  baskets.map(basket => basket.map(scent => "{scent.name}"))
}

pub fn model_result(
  baskets: [List<Text>],
  min_count: Int,
  top: Int,
  separator: Separator = :comma,
  max_basket: Int = Int.max_value(),
) -> CommandResult {
  kept = model.within(baskets, max_basket)
  match model.expected_reason(baskets, min_count, max_basket) {
    none => CommandResult { stdout: model.expected_report(kept, min_count, top) }
    some(:no_baskets) => no_baskets
    some(:only_singles) => only_singles(separator.name)
    some(:too_large) => too_large
    some(:too_rare) => too_rare(min_count)
  }
}
