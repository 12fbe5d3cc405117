import ./chart { Chart }
import ./controls { Outcome, WindButton }
import ./game
import ./scene { Scene }

view Page() {
  <main
    on.keydown={if event.key == " " { controls.press_key(event) }}
    on.keydown.escape={game.unwind()}
    on.keyup={game.release(:keyboard(event.key), event.time_stamp)}
  >
    <header><h1>"Butter Side Up"</h1></header>
    <div class="stage"><Scene/></div>
    <section class="desk">
      <Chart/>
      <Outcome/>
      <WindButton/>
    </section>
  </main>
}
