import site
import widgets/toasts
import ./bag_view { Bag }
import ./camp
import ./commands
import ./paths { curve_through }
import ./picture { Picture }
import ./report { Figures, Status }
import ./samples { Sample }
import ./toolbar { Options, Toolbar }

const config = site.Config { base: "./", wasm: ["site/src/motion"] }

view Page() {
  <main on.keydown={commands.press_key(event)}>
    <header>
      <h1>"Sketch a " <em>"Springy"</em> " Tent"</h1>
      <p>"Every line you draw is a pole that wants to be straight. Cords talk it out of that."</p>
    </header>
    <div class="play">
      <Toolbar/>
      <div class="stage"><Picture/></div>
      <Status/>
    </div>
    <aside>
      <Options/>
      <Bag/>
      <Figures/>
      <Samples/>
    </aside>
    <toasts.ToastList/>
  </main>
}

view Samples() {
  <section>
    <h2>"Or borrow a tent"</h2>
    <div class="samples">
      for sample in Sample.all {
        sketch = sample.sketch()
        <button on.click={camp.pitch(sketch)}>
          <svg viewBox="110 90 740 450" aria-hidden="true">
            <path d={sketch.lines.map(line => curve_through(line)).join(" ")}/>
          </svg>
          {sample.label}
        </button>
      }
    </div>
  </section>
}
