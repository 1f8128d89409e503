// The first screen, where a log is pasted and checked.
import icons { Icon }
import router
import uploads
import extra/code_view
import widgets/dialog
import widgets/toasts
import ./example { Example }
import ./format_guide { FormatGuide }
import ./log_question
import ../desk
import ../log/reading { Reading, read_log }
import ../log/rows { Problem }
import ../log/sample { sample_log }
import ../moving
import ../saving

const most_problems_shown = 8

// It's kept outside the view, so that a look at another screen doesn't lose it.
var draft = desk.log

// The saved log that the draft began as.
var original = desk.log

live has_unsaved_draft = @draft != @original and not @draft.is_blank()

// Another tab may replace the log or forget it, and a draft that she hasn't touched goes with it.
task follow_saved_log {
  restart on desk.log

  if @draft == @original { @draft = desk.log }
  @original = desk.log
}

task guard_unsaved_work {
  run while @has_unsaved_draft or saving.has_failed_to_save

  await router.ask_before_leaving("Leave, and lose what hasn't been saved?")
}

// The unknown types that she has agreed to leave out.
var left_out: List<Text> = desk.reading.unknown_types.keys()

live reading = read_log(@draft)
live is_agreed = @reading.unknown_types.all((name, _) => @left_out.has(name))

action open_file(file: File) {
  queue if running

  if await Files.read_text(file) is some(text) {
    if await may_replace_draft(text) { @draft = text }
  } else {
    toasts.show("That file isn't UTF-8 text.", kind: :error)
  }
}

fn may_replace_draft(text: Str) -> Bool {
  if not @has_unsaved_draft or text == @draft { return true }
  await dialog.confirm(
    "Replace what's in the field?",
    detail: "It hasn't been compared yet, so it isn't saved.",
    accept: "Replace it",
    is_destructive: true,
  )
}

// Returns false if she cancels.
fn replace_log(text: Str) -> Bool {
  while moving.catch_up_and_plan(text) is some(move) {
    answer = await log_question.ask(move)
    if answer is :cancel { return false }
    if moving.catch_up_and_recheck(move) {
      if answer is :keep { moving.open_keeping(move) } else { moving.open(text) }
      return true
    }

    // Her answer was about counts that may no longer be true.
    toasts.show("Another tab changed your work while the question was open.", kind: :warning)
  }

  moving.open(text)
  true
}

action forget() {
  skip if running

  is_sure = await dialog.confirm(
    "Forget this log?",
    detail: "The log and your decisions will be erased from this browser."
      + if saving.has_missed_decisions() { " {log_question.other_tab_note}" } else { "" },
    accept: "Forget it",
    is_destructive: true,
  )
  if not is_sure { return }
  moving.open("")
  @draft = ""
}

pub view LogScreen(on.open) {
  action compare(text: Text) {
    skip if running

    if not await replace_log(text) { return }
    @draft = text
    await on.open()
  }

  <div class="log-screen">
    <section class="intro">
      <div>
        <h1>"The outage is over. The accounts have moved on."</h1>
        <p>
          "Replaying a failed event isn't safe once later ones have changed the account. "
          "Paste your log, see what each replay would do, and leave with a repair list."
        </p>
        if @draft.is_blank() {
          <button class="primary" on.click={compare(sample_log())}>
            "Try a sample outage" <Icon name={icons.arrow_right}/>
          </button>
        }
      </div>
      <Example/>
    </section>
    <uploads.DropZone class="paste" on.files={if value.first() is some(file) { open_file(file) }}>
      <header class="row">
        <h2>"Event log"</h2>
        <small class="muted">"CSV, TSV or JSON lines. It stays in this browser."</small>
        <div class="row end">
          if not desk.log.is_empty() {
            <button class="ghost" on.click={forget()}>"Forget this log"</button>
          }
          <uploads.FileButton
            multiple={false}
            on.files={if value.first() is some(file) { open_file(file) }}
          >
            <Icon name={icons.file_up}/> "Open a file"
          </uploads.FileButton>
        </div>
      </header>
      <code_view.CodeField
        aria-label="Event log"
        placeholder="id,time,account,type,result,plan,seats,paid_through"
        value={edit @draft}
        marks={marks_for(@reading.problems, @draft)}
      />
      <Findings/>
      <footer class="row">
        <p class="muted summary" role="status">{summary(@reading, @draft.is_blank())}</p>
        <button
          class="end"
          class.primary={not @draft.is_blank()}
          disabled={not @reading.is_usable() or not @is_agreed}
          on.click={compare(@draft)}
        >
          "Compare accounts"
        </button>
      </footer>
    </uploads.DropZone>
    <FormatGuide/>
  </div>
}

view Findings() {
  if @reading.is_usable() {
    <p class="muted direction">{direction(@reading.is_turned_round)}</p>
  }

  if not @reading.problems.is_empty() {
    <ul class="problems" aria-label="Problems">
      for position, problem in @reading.problems.first_items(most_problems_shown) key position {
        <li><strong>"Line {problem.line}: "</strong> {problem.message}</li>
      }
    </ul>
  }

  if not @reading.ignored.is_empty() {
    <p class="ignored" tabindex="0">
      "The page ignores {@reading.ignored.size.with_noun("column", "columns")}: "
      <strong>{@reading.ignored.join(", ")}</strong>
      ". To have one read, give it a name from the list below."
    </p>
  }

  if not @reading.unknown_types.is_empty() {
    <label class="unknown-types">
      <input
        type="checkbox"
        checked={@is_agreed}
        on.change={@left_out = if checked { @reading.unknown_types.keys() } else { [] }}
      />
      <span>
        "The page doesn't know these types. If they don't change a subscription, leave them out: "
        <strong>
          {@reading.unknown_types.map((name, count) => "{name} ({count})").join(", ")}
        </strong>
      </span>
    </label>
  }
}

table direction(is_turned_round: Bool) -> Str {
  true  => "The log is turned round, since its accounts' own lines mostly run newest first."
  false => "The log is taken as pasted, so each account's oldest line should come first."
}

fn summary(found: Reading, is_blank: Bool) -> Text {
  if is_blank { return "Paste a log above, or drop a file on it." }
  if not found.problems.is_empty() {
    return "Mend {found.problems.size.with_noun("line", "lines")} first. "
      + "One that was skipped could hide a cancellation."
  }

  if found.deliveries.is_empty() { return "There are no subscription events here yet." }
  failed = found.deliveries.count(delivery => not delivery.has_succeeded)
  "{found.deliveries.size.with_noun("delivery", "deliveries")}, of which {failed.with_commas()} failed."
}

fn marks_for(problems: [Problem], text: Str) -> List<code_view.Mark> {
  if problems.is_empty() { return [] }
  lines = text.lines()
  problems.filter_map(problem => code_view.Mark {
    line: problem.line,
    start: 0,
    end: (try lines.get(problem.line - 1)).size,
  })
}
