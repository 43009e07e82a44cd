// Jars Go Out of Fashion: a game of putting rubbish pits in time order by their pottery.
import widgets/tooltips
import ./views/chart { Chart }
import ./views/pottery { Paints }

view Page() {
  <div class="page">
    <Paints/>
    <header class="masthead"><h1>"Jars Go Out of Fashion"</h1></header>
    <main class="desk"><Chart/></main>
    <tooltips.Tooltips/>
  </div>
}
