// Earlier sheets, and the ways to start a new one.
import fields
import locale
import extra/data_table

import ../cabinet
import ../desk
import ../rules/logbook { Verdict }
import ../rules/pad
import ../rules/sheet { Sheet }
import ./customer_copy { CustomerCopy, PrintButton }
import ./new_sheet_button { NewSheetButton }
import ./paper { Paper, Part, serial }

pub data Card {
  key: Text,
  number: Int,
  serial: Text,  // This is the number as it's printed. The list sorts by `number`.
  address: Text,
  customer: Text,
  closed: Moment?,
  verdict: Verdict,
}

pub Card is fields.Fields

fn card(key: Str, form: Sheet) -> Card {
  closed = if form.stage is :closed(at) { some(at) } else { none }
  job = form.job
  Card {
    key,
    number: form.number,
    serial: serial(form.number),
    address: job.address,
    customer: job.customer,
    closed,
    verdict: form.verdict(),
  }
}

pub view FileCopies() {
  var opened = ""

  filed: read Sheet? = cabinet.sheets.get(@opened)

  <Paper ply={:file} number={filed?.number}>
    if filed is some(form) {
      <div class="row screen-only">
        <button autofocus on.click={@opened = ""}>"All sheets"</button>
        <PrintButton/>
        <NewSheetButton start={:retest(copy form)} label="Test this flue again"/>
        <button class="end" on.click={cabinet.delete(@opened)}>"Delete"</button>
      </div>
      <CustomerCopy form={form} now={desk.now}/>
    } else {
      <NewSheet/>
      <Index on.open={@opened = value}/>
    }
  </Paper>
}

view NewSheet() {
  <Part title="A new sheet">
    <div class="row">
      <NewSheetButton start={:blank} label="Start a blank sheet"/>
      <NewSheetButton start={:sample} label="Practise on the sample"/>
    </div>
    if not pad.can_put_away(desk.form) {
      <p class="hint busy">
        "{serial(desk.form.number)} is under way. Take out its seals and close it first."
      </p>
    }
  </Part>
}

view Index(on.open: Text) {
  live cards = cabinet.sheets.map((key, form) => card(key, form))
  live columns = [
    data_table.column("number", "Number", width: 120, also_shows: ["serial"]),
    data_table.column("address", "Address", cell_class: "wrap"),
    data_table.column("customer", "Customer", cell_class: "wrap"),
    data_table.column("closed", "Closed"),
    data_table.column("verdict", "Result"),
  ]
  live listing = data_table.table(@cards, it => it.key, @columns, default_sort: "-number")

  <Part title="Filed sheets">
    <p class="hint">
      "A closed sheet is filed when you start the next. They're kept only in this browser."
    </p>
    if cabinet.is_unavailable {
      <p class="notice smoke unreadable">
        "The browser wouldn't open the file, so some sheets may be missing from this list."
      </p>
    } else if cabinet.unreadable_count > 0 {
      count = cabinet.unreadable_count.with_noun("filed sheet", "filed sheets")
      <p class="notice smoke unreadable">"{count} couldn't be read, and can't be listed."</p>
    }
    if not @cards.is_empty() {
      <data_table.Search table={@listing} label="Search the file"/>
    }
    <data_table.Table
      table={@listing}
      label="Filed sheets"
      empty={if cabinet.is_all_read { "Nothing has been filed yet." } else { "No sheets to show." }}
      class="ruled"
    >
      view cell(row, field) {
        match field {
          "number" => <button on.click={on.open(row.key)}>{row.serial}</button>
          "closed" => if row.closed is some(at) { {locale.moment_date(at)} }
          "verdict" => <strong class="finding {row.verdict.name}">{row.verdict.label}</strong>
          else => <span class="typed">{@listing.cell_text(row, field)}</span>
        }
      }
    </data_table.Table>
    if @listing.page_count > 1 { <data_table.Footer table={@listing}/> }
  </Part>
}
