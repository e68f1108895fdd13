import ./scene/pose { Pose }
import ./scene/room { Room }

view Page() {
  <main class="dark">
    <header>
      <h1>"Keep the " <em>"Spin Cycle"</em> " Going"</h1>
      <p>"Tap along with the band. When it stops to soak, you don't."</p>
    </header>
    <Room part={:pulse} pose={Pose {}}/>
  </main>
}
