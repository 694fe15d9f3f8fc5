// The screen where a player writes a carol.
import icons { Icon }
import ../drafts
import ../encore
import ../game
import ../rules/composition
import ../rules/draft { DraftLine, Scale }
import ../rules/keepsake { Keepsake }
import ../rules/limits {
  fewest_line_beats, fewest_lines, most_beats, most_line_beats, most_lines, most_note_beats,
}
import ../rules/manuscript { Field, Mistake }
import ../rules/undo_guard { UndoGuard }
import ./buttons { AllCarolsButton, MuteButton, SingButton }
import ./sheet { Sheet }

pub view Editor() {
  live mistakes: List<Mistake> = match manuscript.read(drafts.current) {
    :correct(_) => []
    :faulty(found) => found
  }

  live preview =
    composition.compose(drafts.current).map(it => Keepsake.unbent(:written(Frozen.of(it))))

  // The edit may have been made in another tab.
  task stop_singing {
    restart on drafts.current

    encore.stop()
  }

  <div class="editor">
    <header>
      <AllCarolsButton/>
      <h1 tabindex="-1" autofocus>"Write a carol"</h1>
      <MuteButton/>
    </header>
    <div class="desk">
      <div class="fields">
        <Guide/>
        <Settings mistakes={@mistakes}/>
        <Lines mistakes={@mistakes}/>
      </div>
      <Preview keepsake={@preview} mistake_count={@mistakes.size}/>
    </div>
  </div>
}

view Guide() {
  <dl class="guide">
    <dt>"Tune"</dt>
    <dd>
      "Write notes from C4, which is middle C, up to A5. "<code>"G4:3 A4"</code>
      " is a G of three beats and an A of one, and a note can have up to {most_note_beats}. The key supplies sharps and flats, so "
      <code>"F#4"</code>" and "<code>"Bb4"</code>" only work where it has them."
    </dd>
    <dt>"Words"</dt>
    <dd>
      "Give each note a syllable, parted by spaces or hyphens. A "<code>"~"</code>
      " carries one on to the next note, as in "<code>"Si-~-lent night"</code>
      ". Blank words are sung to “la”."
    </dd>
    <dt>"Lines"</dt>
    <dd>
      "A carol has {fewest_lines} to {most_lines} lines of {fewest_line_beats} to {most_line_beats} beats, and at most {most_beats} beats in all."
    </dd>
  </dl>
}

view Settings(mistakes: [Mistake]) {
  live typed = drafts.current

  <div class="settings">
    <Entry
      field={:title}
      label="Title"
      text={@typed.title}
      mistakes={mistakes}
      on.typing={drafts.revise(it => it.title = copy value)}
    />
    <label>
      "Key"
      <select value={@typed.scale} on.change={drafts.revise(it => it.scale = value)}>
        for scale in Scale.all { <option value={scale.name}>{scale.label}</option> }
      </select>
    </label>
    <Entry
      field={:bar_beats}
      label="Beats in a bar"
      text={@typed.bar_beats}
      mistakes={mistakes}
      on.typing={drafts.revise(it => it.bar_beats = copy value)}
    />
    <Entry
      field={:beat_ms}
      label="Beat in ms"
      text={@typed.beat_ms}
      mistakes={mistakes}
      on.typing={drafts.revise(it => it.beat_ms = copy value)}
    />
  </div>
}

view Lines(mistakes: [Mistake]) {
  live count = drafts.current.lines.size

  var guard = UndoGuard(drafts.current.lines)

  task renew_fields {
    restart on drafts.current.lines

    @guard.follow(drafts.current.lines)
  }

  fn type_in(index: Int, make_change: pure fn(edit DraftLine)) {
    drafts.revise(it => make_change(edit it.lines[index]))
    @guard.accept_typing(drafts.current.lines)
  }

  fn add_line() {
    drafts.revise(it => it.lines.push(DraftLine {}))
    Window.focus(id_of(:tune(@count - 1)))
  }

  fn remove_line(index: Int) {
    drafts.revise(it => _ = it.lines.remove(index))
    Window.focus("add-line")
  }

  // A removal renews the Remove buttons too, and Stet drops the second half of a double click or
  // tap that lands on a new button.
  for index, line in drafts.current.lines key @guard.key_of(index) {
    <div class="line">
      <Entry
        field={:tune(index)}
        label="Line {index + 1} tune"
        text={line.tune}
        mistakes={mistakes}
        on.typing={type_in(index, it => it.tune = copy value)}
      />
      <Entry
        field={:words(index)}
        label="Line {index + 1} words"
        text={line.words}
        mistakes={mistakes}
        on.typing={type_in(index, it => it.words = copy value)}
      />
      <button
        class="icon ghost small"
        aria-label="Remove line {index + 1}"
        disabled={@count <= fewest_lines}
        on.click={remove_line(index)}
      >
        <Icon name={icons.trash_2}/>
      </button>
    </div>
  }
  <button id="add-line" class="outlined" disabled={@count >= most_lines} on.click={add_line()}>
    <Icon name={icons.plus}/>"Add a line"
  </button>
  <Mistakes field={:lines} mistakes={mistakes}/>
}

// Even a number's field is plain text with no limit, so that it keeps whatever is typed.
view Entry(field: Field, label: Str, text: Str, mistakes: [Mistake], on.typing: Text) {
  live is_faulty = mistakes.any(it => it.field == field)

  <div class="entry" class.tune={field is :tune(_)}>
    <label for={id_of(field)}>{label}</label>
    if field is :tune(_) | :words(_) {
      <textarea
        id={id_of(field)}
        rows="1"
        spellcheck="false"
        aria-invalid={@is_faulty}
        aria-describedby="{id_of(field)}-mistakes"
        value={text}
        on.input={on.typing(value)}
      ></textarea>
    } else {
      <input
        id={id_of(field)}
        inputmode={if field == :title { "text" } else { "numeric" }}
        autocomplete="off"
        aria-invalid={@is_faulty}
        aria-describedby="{id_of(field)}-mistakes"
        value={text}
        on.input={on.typing(value)}
      />
    }
    <Mistakes field={field} mistakes={mistakes}/>
  </div>
}

view Mistakes(field: Field, mistakes: [Mistake]) {
  <div id="{id_of(field)}-mistakes" class="mistakes" aria-live="polite">
    for index, mistake in mistakes.filter(it => it.field == field) key index {
      <p>{mistake.message}</p>
    }
  </div>
}

fn id_of(field: Field) -> HtmlName {
  match field {
    :title => "title"
    :bar_beats => "bar-beats"
    :beat_ms => "beat-ms"
    :lines => "lines"
    :tune(line) => "tune-{line + 1}"
    :words(line) => "words-{line + 1}"
  }
}

// There's no keepsake while the draft has mistakes.
view Preview(keepsake: read Keepsake?, mistake_count: Int) {
  <section class="preview" aria-label="The four parts">
    <footer>
      <SingButton keepsake={keepsake}/>
      <button
        class="primary"
        disabled={keepsake is none}
        on.click={if keepsake is some(carol) { game.begin(carol.piece) }}
      >
        <Icon name={icons.bird}/>"Walk this carol"
      </button>
    </footer>
    if keepsake is some(carol) {
      <Sheet keepsake={carol} follows_singing={false}/>
    } else {
      <p class="waiting" role="status">
        "The singers are waiting, with {mistake_count.with_noun("mistake", "mistakes")} to put right."
      </p>
    }
  </section>
}
