// The two fields.
import ./draft
import ./joke { Joke }
import ./message { Problem }
import ./samples
import ./studio

pub view Words() {
  // The field would give the joke away to anyone looking on, so it's dots until the last tap.
  live is_covered = studio.reel.sifting.stage is not :settling | :clear
  live said_problem = message.problem_with(studio.words.said)
  live meant_problem = message.problem_with_meant(studio.words.meant)
  var is_in_second_field = false

  <label>
    "What you would say"
    <Field
      text={studio.words.said}
      problem={@said_problem}
      aria-describedby="bars-hint"
      on.retype={studio.start_over(Joke { ..studio.words, said: value })}
    />
  </label>
  <Complaint problem={@said_problem}/>
  <label
    class.covered={@is_covered}
    on.focusin={@is_in_second_field = true}
    on.focusout={@is_in_second_field = false}
  >
    "What you mean"
    if @is_covered {
      <small aria-hidden="true">"No spoilers: click to edit"</small>
    }
    <Field
      text={studio.words.meant}
      problem={@meant_problem}
      aria-describedby="bars-hint brackets-hint"
      on.retype={studio.start_over(Joke { ..studio.words, meant: value })}
    />
  </label>
  <p id="bars-hint" class="hint muted">"Type | to start a new line."</p>
  <p id="brackets-hint" class="hint muted">
    "Put brackets round up to three parts, and each waits for its own tap."
  </p>
  <Complaint problem={@meant_problem} is_secret={@is_covered and not @is_in_second_field}/>
}

// Words that needn't be typed.
pub view ReadyWords() {
  <div class="row end">
    if draft.own_words is some(own) and own != studio.words {
      <button class="link" on.click={draft.fill_fields(own)}>"Back to my words"</button>
    }
    <button class="link" on.click={draft.fill_fields(samples.after(studio.words))}>
      "Try another joke"
    </button>
  </div>
}

view Field(text: Text, problem: Problem?, on.retype: Text, ...input) {
  <input
    autocomplete="off"
    value={text}
    aria-invalid={problem is not none}
    on.input={on.retype(value)}
    ...
  />
}

view Complaint(problem: Problem?, is_secret: Bool = false) {
  if problem is some(found) {
    <p class="complaint danger" role="alert">{explained(found, is_secret)}</p>
  }
}

fn explained(problem: Problem, is_secret: Bool) -> Text {
  match problem {
    :empty => "Type a few words here."
    :too_long(extra) =>
      "That’s {extra.with_noun("character", "characters")} more than the basket holds."
    :unwritable(_) if is_secret => "The meal can’t spell some of this. Click the field to see what."
    :unwritable(characters) => "The meal can’t spell “{characters}”. Try letters from A to Z."
    :too_small => "Those lines would be too small to read. Try shorter lines, or fewer."
    :bad_brackets => "Brackets go in pairs, one after another, with something inside."
    :too_many_parts => "The basket can hold back three parts at most."
  }
}
