// Jars Go Out of Fashion: a game of putting rubbish pits in time order by their pottery.
import widgets/dialog
import widgets/tooltips
import ./game
import ./rules/village { Village }
import ./views/advice { Advice }
import ./views/chart { Chart }
import ./views/diary { Days, Sieve }
import ./views/laboratory { Laboratory }
import ./views/landscape { Landscape }
import ./views/pottery { Paints }
import ./views/publish { Publish }
import ./views/result { Result }
import ./views/story { Fashions }
import ./views/truth { Truth }

view Page() {
  <div class="page">
    <Paints/>
    <Landscape>
      <header class="masthead">
        <hgroup>
          <h1>"Jars Go Out of Fashion"</h1>
          <p>
            "{game.name} left twelve rubbish pits and no dates. Dig them, and drag them into order until every style swells and fades just once."
          </p>
        </hgroup>
      </header>
    </Landscape>
    <main class="desk" key={game.number}>
      if game.season.revealed() is some(village) {
        <Reveal village={village}/>
      } else {
        <Fieldwork/>
      }
    </main>
    <dialog.ConfirmDialog/>
    <tooltips.Tooltips/>
  </div>
}

view Fieldwork() {
  <Chart/>
  <aside class="margin">
    <section class="sheet diary" aria-label="The season"><Days/><Sieve/></section>
    <Advice/>
    <Laboratory/>
    <Publish/>
  </aside>
}

view Reveal(village: Village) {
  <Truth village={village}/>
  <aside class="margin">
    <Result village={village}/>
    <Fashions village={village}/>
  </aside>
}
