// The season's one dating test.
import icons { Icon }
import ../game
import ../rules/arrangement { all_but }
import ../rules/pit { Pit }
import ../rules/season { test_days }
import ../rules/verdict { Verdict }

pub view Laboratory() {
  <section class="sheet laboratory" id="laboratory" aria-label="Dating test" tabindex="-1">
    <h2><Icon name={icons.flask_conical}/>"One dating test"</h2>
    if game.season.verdict is some(verdict) {
      <Report verdict={verdict}/>
    } else if game.season.can_date() {
      <Request/>
    } else {
      <p>
        "There aren't {test_days} days left for it. You'll have to guess which end is the older."
      </p>
    }
  </section>
}

view Request() {
  // Until the player picks a pit, and while that one is aside, its field follows one end of the
  // order.
  var chosen_first: Pit? = none
  var chosen_second: Pit? = none
  live order = game.arrangement.order
  live first = @order.first_where(pit => pit == @chosen_first) else @order[0]
  live second = @order.first_where(pit => pit == @chosen_second) else @order[@order.size - 1]

  <p>
    if @first == @second {
      <span class="danger">"A pit can't be older than itself. Choose two different ones."</span>
    } else {
      "Swells look as smooth upside down. Only charcoal can tell you which of two pits is older."
    }
  </p>
  <form on.submit={game.play(:date(@first, @second))}>
    <PitField label="First pit" pit={@first} on.pick={@chosen_first = value}/>
    <PitField label="Second pit" pit={@second} on.pick={@chosen_second = value}/>
    <button class="small" disabled={@first == @second}>"Test: {test_days} days"</button>
  </form>
  <Caution first={@first} second={@second}/>
}

view Caution(first: Pit, second: Pit) {
  if game.arrangement.are_close(first, second) {
    <p class="warning" role="alert">
      "Two pits this close can't show which way up the order goes."
    </p>
  }
}

view PitField(label: Str, pit: Pit, on.pick: Pit) {
  <select aria-label={label} value={pit} on.change={on.pick(value)}>
    for choice in all_but(game.arrangement.aside) {
      <option value={choice.name}>{choice.title}</option>
    }
  </select>
}

view Report(verdict: Verdict) {
  live agreement = verdict.agreement(game.arrangement)

  <div class="report" role="status">
    <p class="verdict">"{verdict.older.title} is older than {verdict.younger.title}."</p>
    if @agreement == :agrees { <p class="success">"Your order agrees."</p> }
    if @agreement == :disagrees {
      <p class="danger">"Your order has them the other way round."</p>
    }
  </div>
  <Caution first={verdict.older} second={verdict.younger}/>
  if @agreement == :disagrees {
    <div class="row remedies">
      if game.arrangement.are_close(verdict.older, verdict.younger) {
        <button class="small" on.click={game.play(:swap(verdict.older, verdict.younger))}>
          <Icon name={icons.shuffle}/>"Swap the two"
        </button>
      }
      <button class="small" on.click={game.play(:flip)}>
        <Icon name={icons.arrow_up_down}/>"Flip the whole order"
      </button>
    </div>
  }
}
