import widgets/dialog
import ./music/speaker { Speaker, WebAudio }
import ./performance
import ./rules/ladder
import ./rules/rack
import ./rules/report
import ./saved
import ./views/controls { Controls }
import ./views/history { History }
import ./views/pegging { Pegging }
import ./views/results { Results }
import ./views/stage { Stage }

with Speaker = WebAudio {}

// No handler can lengthen a silence with an old report, or count the same one at a later press.
claim before ladder.Ladder.record(_, round) { report.analyze returned :measured(round) }
claim before rack.Rack.record(_, round) { report.analyze returned :measured(round) }

// No program is deleted without a yes.
claim before rack.Rack.delete(_, _) { dialog.confirm returned true }

view Page() {
  <main class="dark" on.keydown={stage.drum_on_key(event)} on.keydown.escape={performance.stop()}>
    <header>
      <h1>"Keep the " <em>"Spin Cycle"</em> " Going"</h1>
      <p>"Tap along with the band. When it stops to soak, you don't."</p>
    </header>
    <div class="laundry">
      <Stage plan={saved.next_plan}/>
      <Controls/>
    </div>
    if performance.outcome is some(outcome) { <Results outcome={outcome}/> }
    if not saved.log.is_empty() { <History entries={saved.log}/> }
    <Pegging/>
    <dialog.ConfirmDialog/>
  </main>
}
