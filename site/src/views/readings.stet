// Lists how each stroke was recognized, with buttons to redo it or rub it out.
import icons { Icon }
import ../chalking
import ../exam
import ../rules/wording { Reading, capitalized, readings_of }

pub view Readings() {
  live readings = readings_of(chalking.drawing)

  <h2>"How I read it"</h2>
  <p class="aside" role="status">
    "You’ve drawn {@readings.size}. The diagram had {exam.paper.shape_count} shapes."
  </p>
  if @readings.is_empty() {
    <p>
      "Draw each shape in one stroke. It will be named here, so that you can redo it if it’s misread."
    </p>
  }
  if chalking.is_out_of_chalk {
    <p class="red-ink" role="alert">"That’s all the chalk. Redo a stroke, or rub one out."</p>
  }
  <ul class="entries readings" tabindex="-1">
    // A row that moves up has to be a new one, or a double click would rub out its stroke too.
    for reading in @readings key (reading.position, @readings.size) { <Row reading={reading}/> }
  </ul>
}

view Row(reading: Reading) {
  live is_redoing = chalking.redoing == reading.position

  <li>
    <span class="swatch" data-kind={reading.kind.name}></span>
    <p>
      <strong>{capitalized(reading.name)}</strong>
      " "
      if @is_redoing {
        <span class="red-ink">"will be replaced by your next stroke"</span>
      } else {
        {reading.links}
      }
    </p>
    <button
      class="small"
      aria-label="Redo {reading.name}"
      aria-pressed={@is_redoing}
      on.click={chalking.toggle_redo(reading.position)}
    >
      "Redo"
    </button>
    <button
      class="small icon ghost"
      aria-label="Rub out {reading.name}"
      data-tip="Rub out"
      on.click={chalking.rub_out(reading.position)}
    >
      <Icon name={icons.eraser}/>
    </button>
  </li>
}
