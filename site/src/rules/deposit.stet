// The fragments in one pit, as they come out of the ground.
import random { Rng }
import ./history { is_whole }
import ./style { Mix, Style, style_count }

pub const fragments_in_a_pit = 100

// Each deposit has its own generator, so what a pit gives doesn't depend on where else one has dug.
pub type Deposit {
  pub readonly inventory: Mix,
  pub readonly buried: Mix,
  pub readonly found: List<Style>,
  rng: Rng,
}
  claim is_whole(@inventory)
  claim @buried.sum() + @found.size == fragments_in_a_pit
  // Every fragment is either still buried or has been found, and never both.
  claim every style: Style {
    @buried[Int(style)] >= 0
      and @buried[Int(style)] + @found.count_of(style) == @inventory[Int(style)]
  }

pub fn Deposit.new(inventory: Mix, rng: Rng) -> Deposit {
  proved require is_whole(inventory)
  claim result.inventory == inventory and result.found.is_empty()

  Deposit { inventory, buried: inventory, found: [], rng }
}

// Takes `count` fragments out of the ground, or all that are left if there are fewer.
pub fn Deposit.dig(edit self, count: Size) {
  claim @inventory == old @inventory
  claim @found.size == min(old @found.size + count, fragments_in_a_pit)
  claim @found[..old @found.size] == old @found

  for _ in 0..min(count, fragments_in_a_pit - @found.size) {
    style = style_of_fragment(@buried, @rng.below(@buried.sum()))
    @buried[Int(style)] -= 1
    @found.push(style)
  }
}

// Lines the fragments up by style, and gives the style of the one at `position`.
pub fn style_of_fragment(mix: Mix, position: Int) -> Style {
  require 0 <= position < mix.sum()
  claim mix[..Int(result)].sum() <= position < mix[..Int(result) + 1].sum()

  var passed = 0
  for index in 0..style_count - 1 {
    passed += mix[index]
    if position < passed { return Style.all[index] }
  }

  Style.all[style_count - 1]
}
