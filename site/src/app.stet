import ./music/speaker { Speaker, WebAudio }
import ./performance
import ./rules/plan { Plan }
import ./views/stage { Stage }

with Speaker = WebAudio {}

view Page() {
  <main
    class="dark"
    on.keydown={if performance.is_in_round { stage.drum_on_key(event) }}
    on.keydown.escape={performance.stop()}
  >
    <header>
      <h1>"Keep the " <em>"Spin Cycle"</em> " Going"</h1>
      <p>"Tap along with the band. When it stops to soak, you don't."</p>
    </header>
    <Stage plan={Plan { pattern: :pulse, tempo: 100, soak_bars: 2 }}/>
  </main>
}
