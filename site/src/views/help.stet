// How to play.
import icons { Icon }
import widgets/dialog
import ../game
import ../rules/deposit { fragments_in_a_pit }
import ../rules/season { finds_a_day, season_days, surface_finds, test_days }
import ../rules/swell

pub view Help() {
  var is_open = false

  <button class="small" on.click={@is_open = true}>
    <Icon name={icons.book_open}/>"How to play"
  </button>
  if @is_open {
    <dialog.Dialog aria-label="How to play" on.close={@is_open = false}>
      <div class="guide">
        <h2 tabindex="-1" autofocus>"How to date a rubbish pit"</h2>
        <p>
          "Each style of jar caught on, peaked and faded, and never came back. So with the pits in time order, each style's bars make one smooth swell."
        </p>
        <div class="examples">
          <Example bars={[20, 90, 35, 8, 70, 55]} caption="Out of order, with dents"/>
          <Example bars={[20, 55, 90, 70, 35, 8]} caption="The same pits in order"/>
        </div>
        <Steps/>
        <p class="muted">"Archaeologists call this seriation, and still use it."</p>
        <button class="primary" on.click={@is_open = false}>"Back to the dig"</button>
      </div>
    </dialog.Dialog>
  }
}

view Steps() {
  <ol>
    <li>
      <strong>"Dig."</strong>
      " Each pit holds {fragments_in_a_pit} fragments, and you start with {surface_finds}. You have {season_days} days, and each brings up {finds_a_day} more. Small samples mislead, so even the true order may have a few dents."
    </li>
    <li>
      <strong>"Arrange."</strong>
      " Drag the rows, or use a row's handle with Space and the arrow keys. Once they're roughly right, the hint shows where more digging would help."
    </li>
    <li>
      <strong>"Undo"</strong>
      " takes back your changes to the rows and columns, one at a time, for free. So does Ctrl+Z or Cmd+Z. It can't take back digging, the test or publishing."
    </li>
    if game.season.is_disturbed() {
      <li>
        <strong>"Catch the mixed pit."</strong>
        " This village is disturbed. Its pits are unevenly spaced in time, and half of one pit's fragments are 200 to 300 years older than the rest, so it fits no row well. Set it aside under the chart, for free. You can still dig it, or bring it back, but you can't test it while it's aside. Having it aside when you publish scores 11, and each right pair of clean pits in your order scores 1."
      </li>
    }
    <li>
      <strong>"Test."</strong>
      " Once, for {test_days} days, you can learn which of two pits is older. Nothing else tells you which way up the order goes."
    </li>
    <li>
      <strong>"Publish"</strong>
      " with the oldest pit at the bottom, and watch what really happened."
    </li>
  </ol>
}

// The bars are percentages.
view Example(bars: [Int], caption: Str) {
  live outline = swell.outline(bars)

  <figure class="ware-zigzag">
    for row, bar in bars key row {
      <div class="dent" style.width="{@outline[row]}%">
        <div class="bar" style.width="{100 * bar / @outline[row]}%"></div>
      </div>
    }
    <figcaption>{caption}</figcaption>
  </figure>
}
