import ./document
import ./rules/forecast { predict }
import ./views/launches { Launches }
import ./views/squad { Squad }

live prediction = predict(document.plan)

view Page() {
  <main>
    <h1>"Squad Staffing Grid"</h1>
    <div class="board">
      <div class="scroller">
        <div class="lines" style.--halves={document.plan.halves()}>
          <Squad forecast={@prediction}/>
          <Launches outlooks={@prediction.outlooks}/>
        </div>
      </div>
    </div>
  </main>
}
