// Finds the idea of risk in an insurer's table of 243 cases, three of which have no premium.

import tablesplit

const premiums: Str = embed "premiums.csv"

fn main() {
  original = tablesplit.read_csv(premiums)

  // A category that saves only a few cells isn't worth naming.
  var chain = tablesplit.split(original, min_saving: 50)

  // These names were chosen by reading a first report.
  chain.name_category("category 1", "risk")
  chain.name_value("risk", "#1", "low")
  chain.name_value("risk", "#2", "medium")
  chain.name_value("risk", "#3", "high")
  Console.print(chain.report())

  quote(chain, ["young", "basic", "never", "town", "often"])
  quote(chain, ["senior", "full", "current", "city", "rarely"])
}

fn quote(chain: tablesplit.Chain, values: [Text]) {
  premium = match chain.answer(values) {
    :specified(outcome) => outcome
    :inferred(outcome) => "{outcome} (inferred)"
    :unanswered => "no answer"
  }

  Console.print("{values.join(", ")}: {premium}")
}
