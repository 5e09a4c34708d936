// The stationery: a sheet of the pad, and the parts that it's divided into.

pub table Ply | label: Str | caption: Str {
  top         | "Sheet"    | "White: sweep's copy"
  customer    | "Record"   | "Yellow: customer's copy"
  file        | "File"     | "Pink: file copy"
}

pub var uppermost = Ply.top

pub fn turn_to(ply: Ply) {
  @uppermost = ply
  Window.scroll_to("top")
}

pub fn serial(number: Int) -> Text { "No. {number.zero_pad(4)}" }

pub view Paper(ply: Ply, number: Int?, children: view()) {
  <div class="paper ply-{ply.name}">
    <header>
      <div>
        <h1>"Flue Smoke Test Sheet"</h1>
        <p class="caption">"Room by room, from hearth to loft"</p>
      </div>
      <div class="corner">
        if number is some(known) { <p class="serial">{serial(known)}</p> }
        <p class="caption">{ply.caption}</p>
      </div>
    </header>
    children()
  </div>
}

pub view Part(title: Str, children: view()) {
  <section class="part" aria-label={title}>
    <h2><span>{title}</span></h2>
    children()
  </section>
}
