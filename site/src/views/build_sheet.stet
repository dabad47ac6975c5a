// The priced list of parts, which is also what the page prints.
import icons { Icon }
import extra/data_table
import ../drawing/portrait { Portrait }
import ../rules/build { Build }
import ../rules/sheet { Line }
import ../rules/wording
import ../workshop
import ./sharing { ShareCode }

pub view BuildSheet(bike: Build) {
  live columns = [
    data_table.column("slot", "Part"),
    data_table.column("title", "Choice", cell_class: "wrap"),
    data_table.column("grams", "Weight"),
    data_table.column("price", "Price"),
  ]
  live table = data_table.table(sheet.lines(bike), line => Text(line.slot.name), @columns)

  <section class="sheet panel" aria-labelledby="sheet-title">
    <header>
      <hgroup>
        <h2 id="sheet-title">"Build sheet"</h2>
        <p class="muted">"{bike.frame.title} in {bike.paint.title}, size {bike.size.title}"</p>
      </hgroup>
      <button on.click={Window.print()}><Icon name={icons.printer}/>"Print"</button>
    </header>
    <div class="portrait"><Portrait build={bike}/></div>
    <data_table.Table table={@table} label="Parts and prices" cards={false}>
      view cell(line, field) { <Cell line={line} field={field}/> }
    </data_table.Table>
    <p class="sum">
      <strong>"Total"</strong>
      <span class="muted">{wording.kilograms(sheet.grams(bike))}</span>
      <strong>{wording.dollars(sheet.total(bike))}</strong>
    </p>
    <ShareCode bike={bike}/>
  </section>
}

view Cell(line: Line, field: Str) {
  match field {
    "slot" => <span class="muted">{line.slot.title}</span>
    "grams" => "{line.grams.with_commas()} g"
    "price" => "{wording.dollars(line.price)}"
    else => {
      {line.title}
      if workshop.bench.is_locked(line.slot) { <span class="badge">"Locked"</span> }
    }
  }
}
