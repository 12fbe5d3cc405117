// Choosing a round, and seeing how it went.
import icons { Icon }
import ./course { RoundNumber, set_rounds }
import ./game
import ./pusher { as_seconds }

pub view RoundPicker() {
  <nav aria-label="Rounds">
    for number in 1..=set_rounds { <RoundButton number={number}/> }
    <button
      class="plain"
      aria-label="Chef’s specials"
      aria-current={if game.number > set_rounds { "step" } else { "false" }}
      title="Chef’s specials"
      on.click={game.go_to(game.notes.next_special())}
    >
      <Icon name={icons.chef_hat}/>
    </button>
  </nav>
}

view RoundButton(number: RoundNumber) {
  <button
    class="plain"
    aria-label="Round {number}"
    aria-current={if number == game.number { "step" } else { "false" }}
    title={course.title(number)}
    on.click={game.go_to(number)}
  >
    "{number}"
    <Pats count={game.notes.entry(number).pats()}/>
  </button>
}

view Pats(count: Int) {
  <span class="pats" role="img" aria-label="{count} of 3 pats of butter">
    for pat in 1..=3 { <i class.earned={pat <= count}></i> }
  </span>
}

pub view Briefing() {
  <div class="briefing">
    <h2><span>"Round {game.number}. "</span>{course.title(game.number)}</h2>
    <p>{course.remark(game.number)}</p>
  </div>
}

pub view Victory() {
  tries = game.won_in else return
  entry = game.notes.entry(game.number)

  <section class="victory" aria-label="Round won">
    <div>
      <h3>"Saved in {tries.with_noun("try", "tries")}" <Pats count={entry.pats()}/></h3>
      <p>
        "The widest window is {as_seconds(game.round.window.notches())}."
        if entry.fewest_tries is some(best) and best < tries { " Your best is {best}." }
      </p>
    </div>
    <button class="ghost" on.click={game.wipe_strip()}>"Play again"</button>
    if RoundNumber.of(game.number + 1) is some(next) {
      <button class="primary" on.click={game.go_to(next)}>
        "Next round" <Icon name={icons.arrow_right}/>
      </button>
    }
  </section>
}
