// The mixed pit, and what it held from each of its two dates.
import ../game
import ../rules/disturbance { Mixing, fifty_from }
import ../rules/history { Decade }
import ../rules/village { Village }
import ./tally { counts }

pub view MixedPit(village: Village, mixing: Mixing) {
  <section class="sheet" id="mixed-pit" aria-label="The mixed pit">
    <h2>"{mixing.pit.title} was the mixed pit"</h2>
    <p>"You set {game.arrangement.aside?.title else "no pit"} aside."</p>
    <Fifty village={village} decade={mixing.date} note="its own date"/>
    <Fifty
      village={village}
      decade={mixing.earlier}
      note="{10 * (mixing.date - mixing.earlier)} years earlier"
    />
  </section>
}

view Fifty(village: Village, decade: Decade, note: Str) {
  live fifty = fifty_from(village.history, decade)

  <div class="fifty">
    <p>
      <strong>"{@fifty.sum()} fragments from {village.year_bc(decade)} BC,"</strong> " "
      <span class="note">{note}</span>
    </p>
    <div class="band" aria-hidden="true">
      for style in village.history.succession() {
        <span class="ware-{style.name}" style.flex-grow={@fifty[Int(style)]}></span>
      }
    </div>
    <p>{counts(@fifty)}</p>
  </div>
}
