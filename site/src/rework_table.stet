// Each answer that caused rework, as a table and as a spreadsheet.
import browser
import csv
import icons { Icon }
import locale
import extra/data_table { DataTable, column }
import ../../share/hours { in_hours }
import ../../src/rework { Case }

pub view ReworkTable(cases: List<Case>) {
  live columns = [
    column("title", "Question", cell_class: "wrap", also_shows: ["shop", "label"]),
    column("answer", "What changed", sortable: false, cell_class: "wrap", also_shows: ["built"]),
    column("answered_at", "Answered", also_shows: ["designer"]),
    column("minutes_late", "Late by"),
    column("hours", "Rework", also_shows: ["progress"]),
  ]
  live table = data_table.table(cases, case => case.id, @columns, default_sort: "-answered_at")

  <DataTable table={@table} label="Rework">
    view buttons() {
      <button on.click={Files.download(File([spreadsheet(@table.matching_rows())], "rework.csv"))}>
        <Icon name={icons.download}/>"Download"
      </button>
    }
    view cell(case, field) { <Cell case={case} field={field}/> }
  </DataTable>
}

view Cell(case: Case, field: Str) {
  <div class="two-lines">
    match field {
      "title" => {
        <a class="row-link" href="/questions/{case.id}">{case.title}</a>
        <small>"{case.shop} · {case.label}"</small>
      }
      "answer" => {
        <del class="muted">{case.built}</del> <span>{case.answer}</span>
      }
      "answered_at" => {
        <span>{locale.moment_date(case.answered_at)}</span> <small>{case.designer}</small>
      }
      "minutes_late" => <span>{locale.duration(1m * max(1, case.minutes_late))}</span>
      else => {
        <strong>{in_hours(case.hours)}</strong>
        <small>{case.progress}</small>
      }
    }
  </div>
}

fn spreadsheet(cases: [Case]) -> Text {
  var sheet = csv.Writer.for_people(',', [:words, :general, :words, :words, :words, :words])
  sheet.write_row([
    "Store", "Number", "Question", "Built", "Answer", "Designer", "Answered", "Hours", "Done",
  ])
  for case in cases {
    Case { shop, number, title, built, answer, designer, answered_at, hours, .. } = case
    done = if case.is_done { "yes" } else { "no" }
    sheet.write_row([
      shop,
      "{number}",
      title,
      built,
      answer,
      designer,
      "{answered_at}",
      "{hours}",
      done,
    ])
  }

  "\u{feff}{sheet.take_text()}"  // Without this mark, Excel garbles accented letters.
}
