// Which village the tab is at. Its address names it, so that a link gives a friend the same pits.
import router
import ./rules/village { VillageNumber }

// An address that names no village leads to `usual`. If it was meant to name one, `on.bad_link`
// runs as well.
pub helper named_village(usual: VillageNumber, on.bad_link) {
  live linked = VillageNumber.of(router.query("village")?.to_int() else 0)
  pub live number: VillageNumber = @linked else usual

  // With the village in its address, a tab stays put when another tab moves on to a new one.
  task correct_the_address {
    run while @linked is none

    if router.query("village") is not none { on.bad_link() }
    router.replace("?village={@number}")
  }
}
