// The choices beside the picture: the fabric's color, and a ready-made tent.
import ./camp
import ./dye { Dye }
import ./paths { curve_through }
import ./samples { Sample }

pub view Swatches() {
  <section>
    <h2>"Fabric"</h2>
    <div class="swatches">
      for dye in Dye.all {
        <button
          class="plain"
          style.background-color={dye.color}
          aria-label={dye.label}
          aria-pressed={camp.sketch.dye == dye}
          on.click={camp.choose_dye(dye)}
        ></button>
      }
    </div>
  </section>
}

pub view Samples() {
  <section>
    <h2>"Borrow a tent"</h2>
    <div class="samples">
      for sample in Sample.all {
        sketch = sample.sketch()
        <button on.click={camp.pitch(sketch)}>
          <svg viewBox="110 90 740 450" aria-hidden="true">
            <path d={sketch.lines.map(line => curve_through(line)).join(" ")}/>
          </svg>
          {sample.label}
        </button>
      }
    </div>
  </section>
}
