// Mixtures of styles in words, with the commonest style first.
import ../rules/style { Mix, Style }

pub fn tally(finds: [Style]) -> Text { listed(style => finds.count(found => found == style), "") }

pub fn counts(mix: Mix) -> Text { listed(style => mix[Int(style)], "") }

// For a mix of a hundred.
pub fn percentages(mix: Mix) -> Text { listed(style => mix[Int(style)], "%") }

fn listed(amount: fn(Style) -> Int, unit: Str) -> Text {
  Style.all
    .filter(style => amount(style) > 0)
    .sorted_by(style => -amount(style))
    .map(style => "{amount(style)}{unit} {style.title}")
    .join(", ")
}

expect tally([:comb, :cord, :comb, :wave]) == "2 Comb, 1 Cord, 1 Wave"
expect percentages([0, 30, 0, 70, 0, 0, 0]) == "70% Wave, 30% Cord"
