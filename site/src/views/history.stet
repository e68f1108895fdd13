// The table of past rounds.
import fields
import extra/data_table { Query, actions_column, column }
import ../performance
import ../rules/logbook { Entry }
import ../rules/plan { Plan }
import ../saved { Settings }
import ./controls
import ./dots { Dots }
import ./stage
import ./wording

const rows_at_first = 10

// An entry as the table sorts it, which for the program and the verdict is by their words.
data Line {
  entry: Entry,
  number: Int,
  program: Text,
  tempo: Int,
  soak: Int,
  landing: Int?,
  lilt: Int,
  wobble: Int,
  verdict: Text,
}

Line is fields.Fields

fn Line.new(entry: Entry) -> Line {
  Line {
    entry,
    number: entry.number,
    program: entry.pattern.title(),
    tempo: entry.tempo,
    soak: entry.soak_bars,
    landing: entry.landing,
    lilt: entry.lilt,
    wobble: entry.wobble,
    verdict: if entry.was_steady { "Steady" } else { "Not steady" },
  }
}

pub view History(entries: List<Entry>) {
  var query = Query { page_size: rows_at_first }

  live columns = [
    column("number", "Round"),
    column("program", "Program", cell_class: "wrap"),
    column("tempo", "BPM", numeric: true),
    column("soak", "Soak", numeric: true),
    column("landing", "Landed", numeric: true),
    column("lilt", "Lilt", numeric: true),
    column("wobble", "Wobble", numeric: true),
    column("verdict", "Verdict"),
    actions_column("Play again", width: 150),
  ]
  live lines = entries.map(entry => Line(entry))
  live table =
    data_table.table(@lines, line => "{line.number}", @columns, @query, on.query: @query = value)

  <section id="history" aria-labelledby="history-title">
    <h2 id="history-title">"Laundry log"</h2>
    <data_table.Table table={@table} label="Past rounds">
      view cell(line, field) {
        match field {
          "program" => {
            "{line.program}"
            part = line.entry.pattern
            if part is :own(_) {
              <div class="rhythm" role="img" aria-label={wording.rhythm(part)}>
                <Dots part={part}/>
              </div>
            }
          }
          "soak" => "{line.soak} bars"
          "landing" => "{line.landing.map(ms => wording.early_or_late(F64(ms))) else "stopped early"}"
          "lilt" if line.lilt == 0 => "straight"
          "lilt" => "{wording.early_or_late(F64(line.lilt))}"
          "wobble" => "{line.wobble} ms"
          "actions" => <Again entry={line.entry}/>
          else => "{@table.cell_text(line, field)}"
        }
      }
    </data_table.Table>
    if entries.size > rows_at_first { <data_table.Footer table={@table}/> }
  </section>
}

view Again(entry: Entry) {
  match entry.repeat(saved.programs, saved.soaks) {
    :ready(plan) => <button
      aria-label="Again, round {entry.number}"
      disabled={performance.is_in_round}
      on.click={play_again(entry, plan)}
    >
      "Again"
    </button>
    :deleted => <small class="why-not">"This program has been deleted."</small>
    :other_socks => <small class="why-not">"This program's socks have changed."</small>
    :unearned => <small class="why-not">"This soak has to be earned again."</small>
  }
}

// The soak goes only into this round's plan, and is saved nowhere.
fn play_again(entry: Entry, plan: Plan) {
  saved.choose(Settings { ..saved.settings, pattern: plan.pattern, tempo: plan.tempo })
  controls.reveal_chosen()
  stage.start_round(plan, repeated: entry)
}
