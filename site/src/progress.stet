// Choosing a round, and seeing how it went.
import icons { Icon }
import widgets/tabs
import ./course { RoundNumber, set_rounds }
import ./game
import ./pusher { as_seconds }

// The last tab stands for all the specials.
pub view RoundPicker() {
  special = if game.number > set_rounds { game.number } else { game.notes.next_special() }
  numbers: List<RoundNumber> =
    List.filled_by(set_rounds + 1, i => if i < set_rounds { i + 1 } else { special })

  <tabs.Tabs
    id="rounds"
    class="rounds"
    aria-label="Rounds"
    items={numbers}
    selected={game.number}
    on.select={game.go_to(value)}
  >
    view label(number) { <RoundLabel number={number}/> }
  </tabs.Tabs>
}

view RoundLabel(number: RoundNumber) {
  <span class="label" data-tip={course.title(number)}>
    if number <= set_rounds {
      <span><span class="sr-only">"Round "</span>"{number}"</span>
      <Pats count={game.notes.entry(number).pats()}/>
    } else {
      <Icon name={icons.chef_hat}/>
      <span class="sr-only">"Chef’s specials"</span>
    }
  </span>
}

view Pats(count: Int) {
  <span class="pats" role="img" aria-label="{count} of 3 pats of butter">
    for pat in 1..=3 { <i class.earned={pat <= count}></i> }
  </span>
}

pub view Briefing() {
  <div class="briefing">
    <h2><span>"Round {game.number}. "</span>{course.title(game.number)}</h2>
    if game.number > set_rounds { <SpecialPicker/> }
    <p>{course.remark(game.number)}</p>
  </div>
}

// Each special is opened by winning the one before, so these reach all that have been played.
view SpecialPicker() {
  previous = if game.number - 1 > set_rounds { RoundNumber.of(game.number - 1) } else { none }
  next = if game.notes.has_won(game.number) { RoundNumber.of(game.number + 1) } else { none }

  <div class="specials">
    <Step label="Previous special" to={previous}><Icon name={icons.chevron_left}/></Step>
    <Pats count={game.notes.entry(game.number).pats()}/>
    <Step label="Next special" to={next}><Icon name={icons.chevron_right}/></Step>
  </div>
}

// With `disabled`, it would lose the focus on reaching the end.
view Step(label: Str, to: RoundNumber?, children: view()) {
  <button
    class="ghost icon"
    aria-label={label}
    aria-disabled={to is none}
    on.click={if to is some(number) { game.go_to(number) }}
  >
    children()
  </button>
}

pub view Victory() {
  tries = game.won_in else return
  entry = game.notes.entry(game.number)

  <section class="victory" aria-label="Round won">
    <div>
      <h3>"Saved in {tries.with_noun("try", "tries")}" <Pats count={entry.pats()}/></h3>
      <p>
        "The widest window is {as_seconds(game.round.window.notches())}."
        if entry.fewest_tries is some(score) and score != tries {
          " " <span class="practice">"Replays are practice. Your score stays at {score}."</span>
        }
      </p>
    </div>
    <button class="ghost" on.click={game.wipe_strip()}>"Play again"</button>
    if RoundNumber.of(game.number + 1) is some(next) {
      <button class="primary" on.click={game.go_to(next)}>
        "Next round" <Icon name={icons.arrow_right}/>
      </button>
    }
  </section>
}
