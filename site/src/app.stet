// Jars Go Out of Fashion: a game of putting rubbish pits in time order by their pottery.
import widgets/dialog
import widgets/tooltips
import ./views/advice { Advice }
import ./views/chart { Chart }
import ./views/diary { Days, Sieve }
import ./views/laboratory { Laboratory }
import ./views/pottery { Paints }

view Page() {
  <div class="page">
    <Paints/>
    <header class="masthead"><h1>"Jars Go Out of Fashion"</h1></header>
    <main class="desk">
      <Chart/>
      <aside class="margin">
        <section class="sheet diary" aria-label="The season"><Days/><Sieve/></section>
        <Advice/>
        <Laboratory/>
      </aside>
    </main>
    <dialog.ConfirmDialog/>
    <tooltips.Tooltips/>
  </div>
}
