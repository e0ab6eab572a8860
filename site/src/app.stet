import ./state/hand
import ./tool
import ./views/pane { Pane }
import ./views/shelf { Shelf }

view Page() {
  <main class="bathroom light">
    <header><h1>"Same Spill, " <em>"Different Floor"</em></h1></header>
    <Shelf/>
    <div class="stage">
      <Pane/>
    </div>
    <p class="advice"><b>"{hand.held.label()}. "</b>{tool.advice(hand.held)}</p>
  </main>
}
