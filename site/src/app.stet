// Jars Go Out of Fashion: a game of putting rubbish pits in time order by their pottery.
import widgets/dialog
import widgets/shortcuts
import widgets/toasts
import widgets/tooltips
import ./game
import ./rules/backlog { Backlog }
import ./rules/journal { Journal }
import ./rules/season { Season }
import ./rules/village { Village }
import ./views/advice { Advice }
import ./views/chart { Chart }
import ./views/diary { Diary }
import ./views/help { Help }
import ./views/laboratory { Laboratory }
import ./views/landscape { Landscape }
import ./views/mixed { MixedPit }
import ./views/notices { Notices }
import ./views/pottery { Paints }
import ./views/publish { Publish }
import ./views/result { Result }
import ./views/story { Fashions }
import ./views/truth { Truth }
import ./views/villages { Onward, VillageMenu }

// Publishing can't be undone, so no handler does it without asking.
claim before game.play(move) { move != :publish or dialog.confirm returned true }
claim never uses Backlog.add except [game.play]
claim never uses Journal.record except [Backlog.added_to]

// A view could work out the truth from the village's number, so only these two may invent one.
// Both hand it straight to `replay`.
claim never uses Village.new except [game.hidden_village, villages.progress]

// Nor may it dig or publish a copy of the season, to see what would come up.
claim never uses Season.play except [season.replay]

// Dialogs and menus are only drawn while they're open.
const busy_parts = "dialog, [role=menu], .is-moving-row"

// The shortcuts that work just now.
fn commands() -> List<shortcuts.Command<Text>> {
  if not game.season.can_undo() or not Window.find(busy_parts, "id").is_empty() { return [] }
  [shortcuts.Command { id: "undo", label: "Undo", keys: "mod+z" }]
}

view Page() {
  var listener = shortcuts.Listener()

  <div
    class="page"
    on.keydown={if @listener.press(event, commands()) is not none { game.play(:undo) }}
  >
    <Paints/>
    <Landscape><Masthead/></Landscape>
    <Notices/>
    <main class="desk" key={game.number}>
      if game.season.revealed() is some(village) {
        <Reveal village={village}/>
      } else {
        <Fieldwork/>
      }
    </main>
    <dialog.ConfirmDialog/>
    <toasts.ToastList/>
    <tooltips.Tooltips popup_class="tip"/>
  </div>
}

view Masthead() {
  <header class="masthead">
    <h1>"Jars Go Out of Fashion"</h1>
    <div class="row"><Help/><VillageMenu/></div>
    <p>
      if game.season.is_published {
        "This is {game.name} as it really was, through six centuries of jars."
      } else if game.season.is_disturbed() {
        "{game.name} left twelve rubbish pits and no dates, and "
        <strong>"one pit is mixed"</strong>
        ". Set it aside, and drag the rest into order until each style swells and fades just once."
      } else {
        "{game.name} left twelve rubbish pits and no dates. Dig them, and drag them into order until each style swells and fades just once."
      }
    </p>
  </header>
}

view Fieldwork() {
  <Chart/>
  <aside class="margin">
    <Diary/>
    <Advice/>
    <Laboratory/>
    <Publish/>
  </aside>
}

view Reveal(village: Village) {
  <Truth village={village}/>
  <aside class="margin">
    <Result village={village}/>
    if village.mixing is some(mixing) { <MixedPit village={village} mixing={mixing}/> }
    <Fashions village={village}/>
    <Onward/>
  </aside>
}
