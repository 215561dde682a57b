import site
import widgets/dialog
import ./views/board { Board }
import ./views/cutaway { Cutaway }
import ./views/finds { Finds }
import ./views/guide { Guide }
import ./views/molds { Molds }
import ./views/sliders { Sliders }

const config = site.Config { base: "./", wasm: ["site/src/engine"] }

view Page() {
  <main class="dark">
    <header>
      <h1>"Through the " <em>"Square Melon"</em></h1>
      <p>"A grub has eaten its way into this melon. Track it down, one slice at a time."</p>
      <Molds/>
    </header>
    <section class="stage" aria-label="Cutting board">
      <Board/>
    </section>
    <section class="knife" aria-label="Knife">
      <Cutaway/>
      <Sliders/>
      <Guide/>
    </section>
    <Finds/>
    <dialog.ConfirmDialog/>
  </main>
}
