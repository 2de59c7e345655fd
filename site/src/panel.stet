// What's written beside the pool: the score, the advice, and a shot's report and reminder.
import icons { Icon }
import ./game
import ./paint/fish as fish_paint
import ./rules/hints { Hint }
import ./rules/race { Fish }
import ./rules/report { Report }
import ./rules/shot { Shot }
import ./rules/supper { Supper }
import ./rules/wording
import ./steady { SteadyLine, SteadyNote }

live diners = [Fish.you] + game.play.shown.pool.rivals.map(rival => rival.fish)

pub view Tally() {
  live supper = game.play.shown
  live first_spits = Supper(@supper.fresh_pool).spits_left()

  <div class="tally">
    <ul aria-label="Insects eaten">
      for fish in @diners {
        <li style.--fish={fish_paint.color(fish)}>
          "{fish.label} " <b>"{@supper.meals_of(fish)}"</b>
        </li>
      }
    </ul>
    <p class="spits">
      <Icon name={icons.droplet}/>
      <SteadyLine words={spits_words(game.play.spits_left())} widest={spits_words(@first_spits)}/>
    </p>
  </div>
}

fn spits_words(spits: Int) -> Text { "{spits.with_noun("spit", "spits")} left" }

// The advice is the same all through a supper, so it sets the room for whatever is written here.
pub view Note() {
  <SteadyNote room_for={Advice}>
    if game.play.phase == :reviewing and game.play.last_shot is some(shot) {
      <div class="words"><ShotReport account={report.of(shot)}/></div>
    } else {
      // The key scrolls the words back to their top, where a new hint is.
      <div class="words" key={game.hint is none}><Guidance/></div>
    }
  </SteadyNote>
}

view Guidance() {
  if game.hint is some(hint) { <HintNote hint={hint}/> }
  if game.play.recalled_shot() is some(shot) { <Reminder shot={shot}/> }
  if game.hint is none { <Advice/> }
}

view HintNote(hint: Hint) {
  if hint.opening() is some(opening) {
    stand = opening.stand
    <h3>"Try the ringed {stand.perch.insect.label}"</h3>
    <p>
      "Position: {wording.position_words(stand.position)}. Strength: about {stand.strength}%."
      " The angle is up to you."
    </p>
    if hint is :lone(_) {
      <p>"No way was found to win all that's left, but you can win this one."</p>
    }
  } else {
    <h3>"No winning shot was found"</h3>
    if hint == :no_way {
      <p>"There's no way to win an insect with your next spit. Try Start over."</p>
    } else {
      <p>"There were too many shots to try, so a finer shot may still win. Or try Start over."</p>
    }
  }
}

// The pool's advice, and how each fish races.
view Advice() {
  <p>{game.play.shown.pool.advice}</p>
  <ul class="speeds">
    for fish in @diners {
      <li style.--fish={fish_paint.color(fish)}>
        <b>"{fish.label} "</b>
        <span>
          "off in {(F64(fish.reaction_ms) / 1000.0).to_fixed(2)} s, then {fish.speed / 10} cm/s"
        </span>
      </li>
    }
  </ul>
  <small>"The line along the surface shows who'd be first to a splash there."</small>
}

view ShotReport(account: Report) {
  <h3>{account.headline}</h3>
  <p>{account.sentences.join(" ")}</p>
  if account.race.last() is some(slowest) {
    <ol class="race" aria-label="Time to reach the splash">
      for finish in account.race {
        <li style.--fish={fish_paint.color(finish.fish)}>
          <span>"{finish.fish.label} "</span>
          <span class="bar" style.width="{finish.ms * 100 / slowest.ms}%"></span>
          <span class="number">{time_words(finish.ms)}</span>
        </li>
      }
    </ol>
  }
}

view Reminder(shot: Shot) {
  account = report.reminder_of(shot)

  <section class="reminder">
    <header>
      <h3>"Last shot"</h3>
      <p>{wording.aim_words(shot.aim)}</p>
    </header>
    <p><b>"{account.headline}."</b>" {account.sentences.join(" ")}"</p>
    if not account.race.is_empty() {
      <ol aria-label="Time to reach the splash">
        for finish in account.brief_race() {
          <li style.--fish={fish_paint.color(finish.fish)}>
            "{finish.fish.label} {time_words(finish.ms)}"
          </li>
        }
      </ol>
    }
  </section>
}

fn time_words(ms: Int) -> Text { "{(F64(ms) / 1000.0).to_fixed(3)} s" }
