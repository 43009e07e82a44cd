// The seven columns that both charts are laid out in.
import ../rules/style { Style, style_count }
import ./pottery { Jar }

// A column's left edge, as a percentage of the chart's width.
pub fn left_edge(columns: [Style], style: Style) -> F64 {
  column = columns.find(style) else panic("every style has a column")
  100.0 * F64(column) / F64(style_count)
}

pub view ColumnHeads(columns: [Style]) {
  <div class="column-heads">
    for style in Style.all {
      <div class="column column-head" style.left="{left_edge(columns, style)}%">
        <div class="head-jar"><Jar style={style}/></div>
        {style.title}
      </div>
    }
  </div>
}
