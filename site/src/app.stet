import ./puzzles/dealer
import ./views/stage { Stage }

var board = dealer.deal(:staircase, 1).start

view Page() {
  <div class="page dark">
    <header><h1>"The Block of Dice"</h1></header>
    <main><Stage board={@board}/></main>
  </div>
}
