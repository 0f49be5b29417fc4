import ./stage { Stage }

view Page() {
  <div class="app dark">
    <header class="masthead">
      <hgroup>
        <h1>"One Picture, Many Frames"</h1>
        <p>"Unsqueeze, crop and scale one shot to every delivery, to the pixel."</p>
      </hgroup>
    </header>
    <main class="desk">
      <div class="viewer">
        <section class="panel" aria-label="Picture"><Stage/></section>
      </div>
    </main>
  </div>
}
