// The pits in cross section, both as they are today and as the villagers filled them.
import icons { Icon }
import math
import ../game
import ../rules/chronicle
import ../rules/deposit { fragments_in_a_pit }
import ../rules/history { Decade }
import ../rules/pit { Pit }
import ../rules/village { Village }
import ./digging

// A pit is 80 wide and 44 deep.
const bowl = "M6 0C7 28 18 44 40 44S73 28 74 0Z"

// A pit as it is today. Its fragments have no color, since nobody knows yet what they are.
pub view Trench(pit: Pit) {
  live percent_dug = 100 * game.notebook.sample_size(pit) / fragments_in_a_pit

  <button
    class="plain pit"
    id="site-{pit.name}"
    aria-label="Dig {pit.title} on the site"
    disabled={not game.season.can_dig(pit)}
    on.click={digging.dig(pit)}
  >
    <span class="spoil" style.scale={(F64(@percent_dug) / 100.0).sqrt().round_to(2)}></span>
    if game.season.last_dug == pit {
      <span class="spade" key={game.season.days_dug}><Icon name={icons.shovel}/></span>
    } else {
      <span class="flag"></span>
    }
    <svg viewBox="0 0 80 44" preserveAspectRatio="none" aria-hidden="true">
      <path class="hollow" d={bowl}/>
      <g class="fill" style.clip-path="inset({@percent_dug}% 0 0)">
        <path class="rubbish" d={bowl}/>
        for index in 0..speck_count { <Speck index={index} class="unknown"/> }
      </g>
    </svg>
    <PitName pit={pit}/>
  </button>
}

// There's nothing to see until the decade in which the pit was filled.
pub view Midden(pit: Pit, village: Village, decade: Decade) {
  live date = village.date(pit)

  <div class="pit" class.unborn={decade < @date} id="site-{pit.name}">
    <svg viewBox="0 0 80 44" preserveAspectRatio="none" aria-hidden="true">
      <path class="rubbish" d={bowl}/>
      for index, style in chronicle.one_in_five(village.history, village.inventory(pit)) key index {
        <Speck index={index} class="known ware-{style.name}"/>
      }
    </svg>
    <PitName pit={pit}/>
  </div>
}

const speck_count = 20

// The specks lie on a sunflower's spiral, which scatters them evenly and never in rows.
view Speck(index: Int, ...path) {
  live reach = ((F64(index) + 0.5) / F64(speck_count)).sqrt()
  live angle = (F64(index) * 0.618).floor_mod(1.0) * math.pi
  live x = (40.0 + 29.0 * @reach * @angle.cos()).round()
  live y = (5.0 + 35.0 * @reach * @angle.sin()).round()

  <path d="M-3.5-2L2-3L4 1.5L-2 3Z" transform="translate({@x} {@y}) rotate({index * 67})" .../>
}

// A phone only has room for the initial.
view PitName(pit: Pit) {
  <span class="name">{pit.title[..1]}<span class="rest">{pit.title[1..]}</span></span>
}
