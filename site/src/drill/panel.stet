// The question and its controls, and then the verdict on the answer.
import ../picture/losses { Losses }
import ../rules/drill { Attempt }
import ../rules/question { Question }
import ../rules/volume { Millilitres }
import ../session
import ../words
import ./amount { AmountField }

// On a touch screen, moving the focus would raise the keyboard or scroll the pot out of sight.
pub var has_keyboard = not Window.matches_media("(pointer: coarse)")

pub view Asking(asked: Question) {
  var was_sent_blank = false

  <form
    class="asking"
    on.submit={
      if session.working_answer is none { @was_sent_blank = true } else { session.submit() }
    }
  >
    <h2 id="pot-heading">{words.prompt(asked)}</h2>
    <p class="muted hint">{words.hint(asked)}</p>
    match asked {
      :capacity(_) | :twin(_) => <AmountField
        initial={Millilitres.of(session.working_answer else 0)}
        takes_focus={@has_keyboard}
        on.pick={session.set_working_answer(value)}
      />
      :half_line(_) => <Slider asked={asked} label="Height of the line"/>
      :stretch(stretch) => <Slider asked={asked} label={stretch.pull.feature.label}/>
    }
    <button class="primary">"Fire it and fill it"</button>
    if @was_sent_blank and session.working_answer is none {
      <p class="danger" role="alert">{reminder(asked)}</p>
    }
  </form>
}

table reminder(asked: Question) -> Str {
  :capacity(_) or :twin(_) => "Type an amount first, or slide to one."
  :half_line(_)            => "Move the line first."
  :stretch(_)              => "Stretch the pot first."
}

view Slider(asked: Question, label: Str) {
  live setting = session.working_answer else asked.starting_point()

  <label class="slider">
    <span>{label}</span>
    <input
      type="range"
      autofocus={@has_keyboard}
      aria-valuetext={words.cm(@setting)}
      min={asked.limits().0}
      max={asked.limits().1}
      value={@setting}
      on.input={session.set_working_answer(value)}
    />
  </label>
}

pub view Verdict(attempt: Attempt) {
  live grade = attempt.mark().grade()

  <div class="verdict">
    <div role="status">
      <p class="grade" data-grade={@grade.name}>{@grade.label}</p>
      <h2 id="pot-heading">{words.truth(attempt)}</h2>
      <p class="explanation">{words.explanation(attempt)}</p>
    </div>
    if attempt.question is :half_line(_) {
      <p class="muted">
        "A slice that’s twice as wide holds four times as much, so start half way up and move toward the widest part."
      </p>
    } else {
      <Losses pot={attempt.pot()}/>
    }
    <Onward>
      if session.course.ends_a_load() { "Unload the kiln" } else { "Next pot" }
    </Onward>
  </div>
}

pub view Onward(children: view()) {
  <button class="primary" autofocus={@has_keyboard} on.click={session.advance()}>children()</button>
}
