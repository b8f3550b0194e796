// An insurer's 648 cases, which split into 125 cells. The channel doesn't matter.

import ./samples { every_case, words_of }

pub const insurer_inputs: List<Text> = ["age", "smoker", "bmi", "plan", "region", "channel"]

pub fn insurer_cases() -> List<List<Text>> {
  every_case(
    [
      "young mid senior", "never past now", "low ok high", "basic plus full", "n s e w",
      "web agent",
    ].map(words_of)
  )
}

fn points(value: Str) -> Int {
  match value {
    "mid" | "past" | "low" | "high" | "plus" | "n" | "s" => 1
    "senior" | "now" | "full" => 2
    else => 0
  }
}

pub fn usual_band(values: [Text]) -> Text {
  risk = min(values[..3].sum(value => points(value)) / 2, 2)
  if risk == 2 and values[3] == "full" { return "decline" }
  "band{risk + points(values[3]) + points(values[4])}"
}
