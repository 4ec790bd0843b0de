import site
import widgets/toasts
import widgets/tooltips
import ./address { BrowserCopier, Copier }
import ./bag_view { Bag }
import ./commands
import ./pickers { Samples, Swatches }
import ./picture { Picture }
import ./report { Figures, Status }
import ./toolbar { Options, Toolbar }

// Importing these starts their tasks.
import ./clock
import ./navigation

const config = site.Config { base: "./", wasm: ["site/src/motion"] }

with Copier = BrowserCopier {}

view Page() {
  <main
    class={if commands.is_night { "dark" } else { "light" }}
    on.keydown={commands.press_key(event)}
  >
    <header>
      <h1>"Sketch a " <em>"Springy"</em> " Tent"</h1>
      <p>"Every line you draw is a pole that wants to be straight. Cords talk it out of that."</p>
    </header>
    <div class="play">
      <Toolbar/>
      <div class="stage"><Picture/></div>
      <Status/>
    </div>
    <aside>
      <Options/>
      <Bag/>
      <Figures/>
      <Swatches/>
      <Samples/>
    </aside>
    <toasts.ToastList/>
    <tooltips.Tooltips/>
  </main>
}
