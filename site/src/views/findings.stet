// What was found, as both copies show it. The sweep's copy also offers Take back.
import fields
import locale
import extra/data_table

import ../questions
import ../rules/house { Place }
import ../rules/logbook { Finding }
import ../rules/sheet { Sheet }
import ../rules/wording
import ./paper { Part }

pub data Line { id: Int, place: Text, floor: Text, finding: Finding?, timing: Text }

pub Line is fields.Fields

fn line(form: Sheet, place: Place) -> Line {
  mark = form.log.standing(place.id)
  timing = mark.map(it => wording.timing(form.log, it)) else ""
  Line { id: place.id, place: place.name, floor: place.floor.label, finding: mark?.finding, timing }
}

pub view Findings(form: Sheet, can_take_back: Bool = false) {
  live lines = form.house.places.map(place => line(form, place))
  live columns = [
    data_table.column("place", "Place", sortable: false, cell_class: "wrap"),
    data_table.column("finding", "Finding", sortable: false, cell_class: "wrap"),
  ]
  live listing = data_table.table(@lines, it => "{it.id}", @columns, is_paged: false)

  <Part title="Findings">
    <data_table.Table
      table={@listing}
      label="Findings"
      empty="No places are listed."
      cards={false}
      class="ruled findings-table"
    >
      view cell(row, field) {
        <div class="entry">
          if field == "place" {
            <span class="typed">{row.place}</span> <small>{row.floor}</small>
          } else if row.finding is some(finding) {
            <strong class="typed {finding.name}">{finding.label}</strong> <small>
              {row.timing}
            </small>
            if can_take_back and finding != :smoke and form.log.is_answered(row.id) {
              <button
                class="small"
                aria-label="Take back {row.place}"
                on.click={questions.take_back(row.id)}
              >
                "Take back"
              </button>
            }
          } else {
            <strong class="typed">"Not checked"</strong>
          }
        </div>
      }
    </data_table.Table>
    <Leaks form={form}/>
  </Part>
}

view Leaks(form: Sheet) {
  for at, mark in form.log.leaks() key at {
    place = form.house.place(mark.place) else panic("every leak is at a listed place")
    <p class="notice smoke leak">
      <span class="typed">
        "Leak: {wording.full_name(form.house, place)}"
        if not mark.note.is_empty() { " ({mark.note})" }
        ". "
      </span>
      "Noted {locale.date_time(mark.at)}"
      if form.stage is :closed(closed_at) and mark.at > closed_at { ", after the sheet was closed" }
      "."
    </p>
  }
}

pub view Outcome(form: Sheet) {
  <div class="outcome">
    <p class="stamp {form.verdict().name}" key={form.verdict()}>{form.verdict().label}</p>
    <p class="reason">{wording.reason(form)}</p>
  </div>
}
