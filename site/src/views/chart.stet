// The working chart, which has a row of bars for each pit. The player drags the rows into order.
import icons { Icon }
import extra/sortable
import widgets/menus
import ../game
import ../rules/deposit { fragments_in_a_pit }
import ../rules/pit { Pit }
import ../rules/style { Style, style_count }
import ../rules/swell
import ./columns { ColumnHeads, left_edge }
import ./digging
import ./spindle { Girth, spindle }
import ./tally { tally }

pub view Chart() {
  live board = sortable.board(
    [game.arrangement.order],
    pit => Int(pit),
    pit => pit.title,
    on.move: game.play(:place(Pit.all[value.id], value.to.index)),
  )

  // During a drag, the swells follow the order that a drop would make.
  live order = order_after(@board.planned)
  live outlines = Style.all.map(style => swell.outline(swell.bars_of(game.notebook, @order, style)))

  <section class="sheet chart" aria-label="Your order">
    <div class="chart-row chart-head">
      <p class="end-label"><Icon name={icons.arrow_up}/>"Youngest"</p>
      <ColumnHeads columns={game.arrangement.columns}/>
      <p class="end-label finds-label">"Finds"</p>
    </div>
    <div class="rows" class.is-moving-row={@board.holding is not none}>
      <div class="chart-row backdrop">
        <div class="plot">
          for style in Style.all { <Swell style={style} outline={@outlines[Int(style)]}/> }
        </div>
      </div>
      if @board.planned is none { <Doubt/> }
      <sortable.Column board={@board} index={0} label="Pits, from youngest to oldest" class="pits">
        view row(pit) {
          at = @order.find(pit) else panic("every pit is in the order")
          <PitRow pit={pit} outline={@outlines.map(widths => widths[at])}/>
        }
      </sortable.Column>
    </div>
    <div class="chart-foot">
      <p class="end-label"><Icon name={icons.arrow_down}/>"Oldest"</p>
      <Smoothness percent={swell.smoothness(game.notebook, @order)}/>
      <Tools/>
    </div>
    if game.arrangement.aside is some(pit) { <Aside pit={pit}/> }
  </section>
}

fn order_after(move: sortable.Move<Int>?) -> List<Pit> {
  var order = game.arrangement.order
  if move is some(planned) { planned.apply(edit order, pit => Int(pit)) }
  order
}

// Each row is 100 high, and a column is 1,000 wide.
view Swell(style: Style, outline: [Int]) {
  live girths = [Girth { y: 0.0, width: F64(outline[0]) }]
    + List.filled_by(outline.size, row => Girth {
      y: 100.0 * F64(row) + 50.0,
      width: F64(outline[row]),
    })
    + [Girth { y: 100.0 * F64(outline.size), width: F64(outline[outline.size - 1]) }]

  <div class="column ware-{style.name}" style.left="{left_edge(game.arrangement.columns, style)}%">
    <svg
      class="swell"
      viewBox="-500 0 1000 {100 * outline.size}"
      preserveAspectRatio="none"
      aria-hidden="true"
    >
      <path d={spindle(@girths)}/>
    </svg>
  </div>
}

// Frames the two rows that the hint is about.
view Doubt() {
  live top = 100.0 * F64(game.hint.row) / F64(game.arrangement.order.size)

  <div class="doubt" style.top="{@top}%" aria-hidden="true">
    <span class="doubt-mark">"?"</span>
  </div>
}

// The pit that's aside keeps its columns, but is under no swell, so it has no dents.
view Aside(pit: Pit) {
  fn bring_back() {
    game.play(:bring_back)
    Window.focus("set-aside")
  }

  <div class="aside" role="group" aria-label="Set aside">
    <PitRow pit={pit} outline={[0; style_count]}/>
    <div class="aside-foot">
      <p class="end-label">"Set aside, and out of the order"</p>
      <button class="small ghost" on.click={bring_back()}>
        <Icon name={icons.undo_2}/>"Bring {pit.title} back"
      </button>
    </div>
  </div>
}

// `outline` has the width of each style's swell at this row.
view PitRow(pit: Pit, outline: [Int]) {
  <div class="pit-row" id="row-{pit.name}">
    <div class="pit-label">
      <span class="pit-name">{pit.title}</span>
      if game.season.verdict is some(verdict) {
        if pit == verdict.older { <small class="dated">"older"</small> }
        if pit == verdict.younger { <small class="dated">"younger"</small> }
      }
    </div>
    <div class="plot">
      for style in Style.all {
        <Bar pit={pit} style={style} swell_width={outline[Int(style)]}/>
      }
    </div>
    <div class="pit-action">
      <SampleSize pit={pit}/>
      <button
        class="small"
        aria-label="Dig {pit.title}"
        disabled={not game.season.can_dig(pit)}
        on.click={digging.dig(pit)}
      >
        <Icon name={icons.shovel}/><span class="dig-word">"Dig"</span>
      </button>
    </div>
  </div>
}

// This takes the focus, so that the keys can read the counts that the mouse reads from the bars.
view SampleSize(pit: Pit) {
  live found = game.notebook.finds[Int(pit)]

  <span
    class="sample-size"
    tabindex="0"
    data-tip-side="left"
    data-tip="{pit.title} has given {@found.size} of its {fragments_in_a_pit} fragments: {tally(@found)}."
  >
    {@found.size}
  </span>
}

view Bar(pit: Pit, style: Style, swell_width: Int) {
  live count = game.notebook.count(pit, style)
  live share = game.notebook.share(pit, style)

  <div
    class="column cell ware-{style.name}"
    style.left="{left_edge(game.arrangement.columns, style)}%"
  >
    if swell_width > @share {
      <span class="dent" style.width="{F64(swell_width) / 10.0}%"></span>
    }
    if @count > 0 {
      <span
        class="bar"
        style.width="{F64(@share) / 10.0}%"
        role="img"
        aria-label="{@count} {style.title}"
        data-tip="{pit.title}, {style.title}: {@count} of {game.notebook.sample_size(pit)}"
      ></span>
    }
  </div>
}

view Smoothness(percent: Int) {
  <div class="smoothness">
    <span class="key"><span class="dent"></span>"Dents"</span>
    <progress aria-label="Smoothness" max="100" value={percent}></progress>
    <output>"{percent}% smooth"</output>
  </div>
}

view Tools() {
  <div class="tools">
    <button
      class="small ghost"
      data-tip="Take back your last change to the rows or columns"
      aria-keyshortcuts="Control+Z Meta+Z"
      disabled={not game.season.can_undo()}
      on.click={game.play(:undo)}
    >
      <Icon name={icons.undo}/>"Undo"
    </button>
    <button
      class="small ghost"
      data-tip="Turn the whole order upside down"
      on.click={game.play(:flip)}
    >
      <Icon name={icons.arrow_up_down}/>"Flip"
    </button>
    <button
      class="small ghost"
      data-tip="Sort the styles so that their swells climb from left to right"
      on.click={game.play(:line_up_columns)}
    >
      <Icon name={icons.chart_no_axes_gantt}/>"Line up styles"
    </button>
    if game.season.is_disturbed() {
      <menus.Menu id="set-aside" class="small">
        view label() { <Icon name={icons.archive}/>"Set a pit aside" }
        for pit in game.arrangement.order {
          <menus.MenuItem on.click={game.play(:set_aside(pit))}>{pit.title}</menus.MenuItem>
        }
      </menus.Menu>
    }
  </div>
}
