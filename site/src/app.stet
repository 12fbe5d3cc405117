import widgets/tabs
import widgets/tooltips { Tooltips }
import ./bill { Bill }
import ./briefing { Briefing, OrderBriefing, Stiffness }
import ./chart { Chart }
import ./controls { Dial, Outcome, WindButton }
import ./game
import ./notebook { tries_for_three_pats, tries_for_two_pats }
import ./panels { OrderEnd, Victory }
import ./picker { RoundPicker }
import ./playback
import ./presses
import ./saves
import ./scene { Scene }
import ./sound { SoundButton }
import ./toast { Side }
import ./wind

view Page() {
  if saves.is_ready {
    <Laboratory/>
  } else {
    <p class="opening" role="status">"Setting the tables…"</p>
  }
}

view Laboratory() {
  // The panel gets the focus from a button in it that has gone, and any key then makes a browser
  // frame it. That's wanted for Tab, but not for a wind.
  var is_tabbing = false

  fn follow_tabbing(event: KeyEvent) {
    if event.key == "Tab" { @is_tabbing = true }
    if presses.is_space(event) { @is_tabbing = false }
  }

  <main
    class.tabbing={@is_tabbing}
    on.keydown={
      follow_tabbing(event)
      presses.key_down_anywhere(event)
    }
    on.keydown.escape={presses.escape()}
    on.keyup={presses.key_up_anywhere(event)}
  >
    <header>
      <h1>
        <svg viewBox="-.6 -.6 1.2 1.2" aria-hidden="true"><Side is_buttered={true}/></svg>
        "Butter Side Up"
      </h1>
      <RoundPicker/>
      <SoundButton/>
    </header>
    <tabs.Panel id="rounds" class="laboratory">
      <div class="stage">
        <Scene/>
        <Stiffness/>
        if not wind.is_winding and not playback.is_falling {
          match game.venue {
            :round(number) => <Victory number={number}/>
            :order(place) => <OrderEnd place={place}/>
          }
        }
      </div>
      <section class="desk">
        match game.venue {
          :round(number) => <Briefing number={number}/>
          :order(place) => <OrderBriefing place={place}/>
        }
        <Chart/>
        if game.venue == :round(1) { <Method/> }
        <Outcome/>
        <WindButton/>
        <Dial/>
      </section>
      if game.venue is :order(place) { <Bill place={place}/> }
    </tabs.Panel>
    // A tooltip that's showing keeps Escape to itself.
    if not wind.is_winding { <Tooltips/> }
  </main>
}

view Method() {
  <ol class="method">
    <li>
      <b>"Hold, then let go. "</b>
      "A longer hold shoves harder, and the same hold always lands the same way."
    </li>
    <li>
      <b>"Read the strip. "</b>
      "A try reveals the holds around it, and the gap to another try if nothing changes in between."
    </li>
    <li>
      <b>"Stop the needle on yellow. "</b>
      "Win within {tries_for_three_pats} tries for three pats of butter, or {tries_for_two_pats} for two."
    </li>
  </ol>
}
