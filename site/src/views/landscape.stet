// The site, cut open to show its twelve pits. Once the order is published, the village comes back.
import ../game
import ../playback
import ../rules/chronicle
import ../rules/pit { Pit }
import ../rules/village { Village }
import ./pits { Midden, Trench }
import ./pottery { Jar }
import ./scenery { Barrow, Hills, Hut, Tent, Tree }

// `children` are drawn in the sky.
pub view Landscape(children: view()) {
  <div class="landscape">
    <div class="sky">
      <Hills/>
      children()
      <div class="surface">
        if game.season.revealed() is some(village) {
          <Settlement village={village}/>
        } else {
          <Camp/>
        }
      </div>
    </div>
    <div class="soil">
      <div class="site">
        for pit in Pit.all {
          if game.season.revealed() is some(village) {
            <Midden pit={pit} village={village} decade={playback.decade}/>
          } else {
            <Trench pit={pit}/>
          }
        }
      </div>
    </div>
  </div>
}

view Camp() {
  for at in [2, 34, 59, 97] { <Tree at={at}/> }
  for at in [75, 84] { <Tent at={at}/> }
  <Barrow at={17}/>
}

// Each century clears a tree and builds another hut.
const plots = [50, 12, 88, 31, 69, 96]

view Settlement(village: Village) {
  <Tree at={2}/>
  for century, at in plots key century {
    if playback.decade >= 10 * century { <Hut at={at}/> } else { <Tree at={at}/> }
  }
  <div class="wares" role="img" aria-label="Twenty of the village's jars">
    for place, style in chronicle.twenty_jars(village.history, playback.decade) key place {
      <div class="ware" key={style}><Jar style={style}/></div>
    }
  </div>
}
