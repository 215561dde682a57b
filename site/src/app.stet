import icons { Icon }
import site
import widgets/dialog
import widgets/toasts
import ./knife { Knife }
import ./state/garden
import ./state/hand
import ./views/keys { KeysButton }
import ./views/board { Board }
import ./views/cutaway { Cutaway }
import ./views/drawing { melon_color }
import ./views/finds { Finds }
import ./views/guide { Guide }
import ./views/links { BrowserCopier, Copier }
import ./views/loss { Loss }
import ./views/molds { Molds }
import ./views/sliders { Sliders }

const config = site.Config { base: "./", wasm: ["site/src/engine"] }

with Copier = BrowserCopier {}

view Page() {
  <main class="dark" style.--melon="{melon_color(garden.flesh)}" on.keydown={keys.press(event)}>
    <header>
      <h1>"Through the " <em>"Square Melon"</em></h1>
      <p>"A grub has eaten its way into this melon. Track it down, one slice at a time."</p>
      <Loss/>
      <Molds/>
    </header>
    <section class="stage" aria-label="Cutting board">
      <Board/>
    </section>
    <section class="knife" aria-label="Knife">
      <Cutaway/>
      <Sliders/>
      <div class="tools">
        <button on.click={hand.glide_to(Knife {})}>
          <Icon name={icons.rotate_ccw}/>"First cut"
        </button>
        <KeysButton/>
      </div>
      <Guide/>
    </section>
    <Finds/>
    <dialog.ConfirmDialog/>
    <toasts.ToastList/>
  </main>
}
