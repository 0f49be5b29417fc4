import widgets/toasts
import ./shot_panel { ShotPanel }
import ./stage { Stage }
import ./version_cards { VersionCards }

view Page() {
  <div class="app dark">
    <header class="masthead">
      <hgroup>
        <h1>"One Picture, Many Frames"</h1>
        <p>"Unsqueeze, crop and scale one shot to every delivery, to the pixel."</p>
      </hgroup>
    </header>
    <main class="desk">
      <ShotPanel/>
      <div class="viewer">
        <section class="panel" aria-label="Picture"><Stage/></section>
      </div>
      <VersionCards/>
    </main>
    <toasts.ToastList/>
  </div>
}
