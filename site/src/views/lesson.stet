// The tunes to choose from, and how to play the one that's chosen.
import icons { Icon }
import page
import ../rules/compass { Way }
import ../rules/fit { Fit, RowNote }
import ../rules/offer { Advice }
import ../rules/pitch { key_name }
import ../rules/tunes { Tune }
import ../state/adviser
import ../state/keys
import ../state/lesson
import ../state/recital

pub view Tunes() {
  <div class="tunes" role="group" aria-label="Tunes">
    <span>"Teach me a tune"</span>
    <TuneButton tune={none}/>
    for tune in Tune.all { <TuneButton tune={tune}/> }
  </div>
}

// These aren't a select, where the keys that blow would also pick a tune by its first letter.
view TuneButton(tune: Tune?) {
  <button class="ghost small" aria-pressed={lesson.tune == tune} on.click={lesson.choose(tune)}>
    {tune?.label else "None"}
  </button>
}

pub view Lesson(tune: Tune) {
  <section class="lesson" aria-label="How to play {tune.label}">
    <Row/>
    <ListenButton/>
    <p class="fitting" class.is-finished={lesson.progress.is_finished} role="status">{status()}</p>
    <ValveOffer/>
  </section>
}

view ListenButton() {
  <button class="listen small" on.click={recital.toggle(:tune)}>
    if recital.playing == :tune {
      <Icon name={icons.square}/>"Stop"
    } else {
      <Icon name={icons.ear}/>"Listen"
    }
  </button>
}

fn status() -> Text {
  fit = lesson.fit else return "Fitting the tune to this horn…"
  if not lesson.progress.is_finished { return "{move_of(fit)} {missing_from(fit)}" }
  skipped = lesson.row.count(note => note.way is none)
  if skipped == 0 { return "Well played! That was all of {fit.tune.label}." }
  "Well played! {skipped.with_noun("missing note was", "missing notes were")} skipped."
}

fn move_of(fit: Fit) -> Text {
  if fit.move == 0 { return "As written." }
  "Moved {if fit.move > 0 { "up" } else { "down" }} {fit.move.abs().with_noun("semitone", "semitones")}."
}

fn missing_from(fit: Fit) -> Text {
  names = fit.missing().map(key_name)
  if names.is_empty() { return "Nothing is missing." }
  "{names.size.with_noun("pitch is", "pitches are")} missing: {names.join(", ")}."
}

// It takes the focus from its button when that goes, so Tab leads on to the next offer.
view ValveOffer() {
  <div class="offer" tabindex="-1">
    <p role="status">
      if adviser.advice is some(advice) {
        {wording_of(advice)}
      } else if adviser.is_wanted {
        "Looking for a valve that would help…"
      }
    </p>
    if adviser.advice is some(:offer(_)) {
      <button class="primary small" on.click={adviser.accept()}>"Fit this valve"</button>
    }
  </div>
}

fn wording_of(advice: Advice) -> Text {
  match advice {
    :offer(offer) => {
      left = if offer.missing == 0 { "none" } else { offer.missing.with_noun("pitch", "pitches") }
      "A valve of {offer.length.with_commas()} mm would leave {left} missing."
    }
    :all_valves_used => "There’s no room for another valve, since this horn has three."
    :no_clear_place => "There’s no room for a valve that’s clear of this horn’s other parts."
    :none_helps => "No valve of 80 to 1,000 mm would help."
  }
}

view Row() {
  // A phone has room for only a few notes. Only the row scrolls, so the chart stays under a finger.
  task follow_the_tune {
    restart on lesson.next, recital.place_in_tune

    await next_draw()
    place = (recital.place_in_tune else lesson.next) else return
    (some(row), some(first), some(note)) = (
      page.rect("#row"),
      page.rect(".tune-note"),
      page.rect(".tune-note:nth-child({place + 1})"),
    ) else return

    Window.scroll("row", (note.x - first.x - row.width / 4.0).to_int_clamped(0, 10_000), 0)
  }

  <ol id="row" class="tune-notes" aria-label="The tune's notes" tabindex="0">
    for i, note in lesson.row key i {
      <Note note={note} is_next={lesson.next == i} is_heard={recital.place_in_tune == i}/>
    }
  </ol>
}

view Note(note: RowNote, is_next: Bool, is_heard: Bool) {
  <li
    class="tune-note"
    class.is-missing={note.way is none}
    class.is-heard={is_heard}
    class.is-long={note.length >= 8}
    aria-current={if is_next { "step" } else { none }}
  >
    <b class="pitch">{key_name(note.key)}</b>
    if note.way is some(way) { <How way={way}/> } else { <small>"missing"</small> }
  </li>
}

view How(way: Way) {
  live numbers = [1, 2, 3].filter(number => way.fingering.valves[number - 1])

  <span class="fingers">
    <kbd>{keys.note_letters[way.partial - 1]}</kbd>
    if not @numbers.is_empty() { <span class="sr-only">" with valve "</span> }
    for number in @numbers { <b class="valve-{number}">"{number}"</b> }
  </span>
  if way.fingering.slide > 0 {
    <small><span class="sr-only">"slide "</span>"{way.fingering.slide} mm"</small>
  }
}
