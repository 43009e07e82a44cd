// The true chart: each style's popularity through the centuries, with the pits at their real dates.
import ../game
import ../playback
import ../rules/disturbance { Mixing }
import ../rules/history { Decade, last_decade }
import ../rules/labels { Label, labels }
import ../rules/marks { Mark, marks }
import ../rules/pit { Pit }
import ../rules/style { Style }
import ../rules/village { Village }
import ./columns { ColumnHeads, left_edge }
import ./spindle { Girth, spindle }
import ./story { Timeline }
import ./tally { percentages, tally }

// How far down the chart a decade is, as a percentage. The founding is at the bottom.
fn depth(decade: Decade) -> F64 { 100.0 * F64(last_decade - decade) / F64(last_decade) }

// The same for the middle of a row of the player's order.
fn row_depth(row: Int) -> F64 { 100.0 * (F64(row) + 0.5) / F64(game.arrangement.order.size) }

pub view Truth(village: Village) {
  if village.mixing is some(mixing) {
    <TrueChart village={village} class="disturbed">
      view overlay() { <UnevenDates village={village} mixing={mixing}/> }
      view more_legend() {
        <span><i class="mixed-date"></i>"The mixed pit's two dates"</span>
      }
    </TrueChart>
  } else {
    <TrueChart village={village}/>
  }
}

// `overlay` is drawn over the styles' swells.
view TrueChart(village: Village, overlay: view(), more_legend: view(), ...section) {
  live succession = village.history.succession()

  <section class="sheet truth" aria-label="The true history" ...>
    <Timeline village={village}/>
    <div class="truth-row heads">
      <p>"Your order"</p>
      <span></span>
      <p>"True order"</p>
      <ColumnHeads columns={@succession}/>
    </div>
    <div class="truth-row centuries">
      <Comparison village={village}/>
      <div class="plot">
        for style in @succession {
          <div class="column ware-{style.name}" style.left="{left_edge(@succession, style)}%">
            <Popularity village={village} style={style}/>
          </div>
        }
        overlay()
        <div class="future" style.height="{depth(playback.decade)}%"></div>
      </div>
      <div class="plot" aria-hidden="true">
        for decade in 0..=last_decade by 10 {
          <span class="year" style.top="{depth(decade)}%">"{village.year_bc(decade)} BC"</span>
        }
      </div>
    </div>
    <p class="legend">
      <span><i class="swatch ware-zigzag"></i>"How popular each style really was"</span>
      <span><i class="sample"></i>"Its share of your sample"</span>
      more_legend()
    </p>
  </section>
}

// The published order beside the true one.
view Comparison(village: Village) {
  live names = labels(village)
  live marked = marks(game.arrangement.order, village)

  <YourOrder marked={@marked}/>
  <Threads village={village} names={@names} marked={@marked}/>
  <TrueOrder village={village} names={@names} marked={@marked}/>
}

view YourOrder(marked: Map<Pit, Mark>) {
  <ol class="plot names" id="your-order" aria-label="Your order">
    for row, pit in game.arrangement.order key pit {
      <li class={marked.get(pit)} style.top="{row_depth(row)}%">{pit.title}</li>
    }
  </ol>
}

// A thread joins each pit's published row to its name in the true order, so that mistakes cross.
view Threads(village: Village, names: [Label], marked: Map<Pit, Mark>) {
  <div class="plot">
    <svg viewBox="0 0 10 100" preserveAspectRatio="none" aria-hidden="true">
      for row, pit in game.arrangement.order key pit {
        for label in names.filter(it => it.pit == pit) key label.date {
          (from, to) = (row_depth(row).to_fixed(1), depth(label.level).to_fixed(1))
          <path
            class="thread {if marked.get(pit) is some(mark) { mark.name }}"
            id="thread-{pit.name}{if label.date != village.date(pit) { "-earlier" }}"
            d="M0 {from}C5 {from} 5 {to} 10 {to}"
          />
        }
      }
    </svg>
  </div>
}

view TrueOrder(village: Village, names: [Label], marked: Map<Pit, Mark>) {
  <ol class="plot names" id="true-order" aria-label="True order">
    for label in names key label.level {
      pit = label.pit
      <li
        class={marked.get(pit)}
        style.top="{depth(label.level)}%"
        tabindex="0"
        data-tip="{pit.title} was {percentages(village.inventory(pit))}. You found {tally(game.notebook.finds[Int(pit)])}."
      >
        {pit.title} <small>" {village.year_bc(label.date)}"</small>
      </li>
    }
  </ol>
}

view Popularity(village: Village, style: Style) {
  live history = village.history
  live peak = @history.peak(style)
  live girths = List.filled_by(last_decade + 1, decade => Girth {
    y: depth(decade),
    width: F64(@history.popularity(style, decade)),
  })

  <svg
    viewBox="-50 0 100 100"
    preserveAspectRatio="none"
    role="img"
    aria-label="{style.title} peaked in {village.year_bc(@peak)} BC, at {@history.popularity(style, @peak)}%"
  >
    <path class="popularity" d={spindle(@girths.reversed())}/>
  </svg>
  for pit in Pit.all {
    share = game.notebook.share(pit, style)
    if share == 0 { continue }
    <i
      class="sample"
      data-pit={pit.name}
      style.top="{depth(village.date(pit))}%"
      style.width="{F64(share) / 10.0}%"
      data-tip="{pit.title} was {village.inventory(pit)[Int(style)]}% {style.title}. You found {game.notebook.count(pit, style)} of {game.notebook.sample_size(pit)}."
    ></i>
  }
}

// What a disturbed village adds to the chart. Its names may have been moved to make room, so a line
// leads from each to its date, and the mixed pit's two dates are ruled across.
view UnevenDates(village: Village, mixing: Mixing) {
  <svg class="leaders" viewBox="0 0 10 100" preserveAspectRatio="none" aria-hidden="true">
    for label in labels(village) key label.level {
      (from, to) = (depth(label.level).to_fixed(1), depth(label.date).to_fixed(1))
      <path class="leader" class.mixed={label.pit == mixing.pit} d="M0 {from}L7 {to}H10"/>
    }
  </svg>
  for date in [mixing.date, mixing.earlier] {
    <i class="mixed-date" style.top="{depth(date)}%"></i>
  }
}
