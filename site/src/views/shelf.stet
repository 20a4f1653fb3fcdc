// The bar above the bench: the list of records, and what can be done to a whole one.
import icons { Icon }
import locale
import uploads
import widgets/menus
import ../rules/sheet { Sheet }
import ../state/bench
import ../state/record_files
import ../state/records
import ../wording
import ./numbers { GiveNumber, NewRecord }
import ./record_name { RecordName }

pub view Shelf() {
  <div class="shelf screen-only">
    <menus.Select aria-label="Record on the bench" class="picker" popup_class="record-list">
      view label() {
        <span class="chosen">
          <RecordName sheet={bench.sheet}/>
          " "
          <small>"Record {bench.workshop.selected + 1} of {bench.workshop.sheets.size}"</small>
        </span>
      }
      for index, sheet in bench.workshop.sheets key index {
        <menus.Option selected={index == bench.workshop.selected} on.click={records.select(index)}>
          <Summary sheet={sheet}/>
        </menus.Option>
      }
    </menus.Select>
    if bench.sheet.accession is none { <GiveNumber key={bench.sheet_key}/> }
    <button on.click={record_files.save()}><Icon name={icons.download}/>"Save to file"</button>
    <button on.click={records.ask_to_remove()}>"Remove"</button>
    <NewRecord/>
    <OpenFile/>
  </div>
}

// She's refused before she goes looking for a file. The chooser is only hidden, so that a file
// that's chosen just as another tab switches on still gets its answer.
view OpenFile() {
  live is_refused = bench.is_busy or bench.is_practice

  <uploads.FileButton
    multiple={false}
    hidden={@is_refused}
    on.files={for file in value { record_files.open(file) }}
  >
    <Icon name={icons.folder_open}/>"Open a file"
  </uploads.FileButton>
  if @is_refused {
    <button on.click={_ = bench.allows(it => it.refuse_unless_at_rest())}>
      <Icon name={icons.folder_open}/>"Open a file"
    </button>
  }
}

view Summary(sheet: Sheet) {
  last = (sheet.log.last()?.at).map(at => "Last entry {locale.moment_date(at)}")

  <span class="summary">
    <RecordName sheet={sheet}/>
    " "
    <small>"{wording.progress(sheet)} · {last else "No entries"}"</small>
    if sheet.has_unmended_failure() { " " <span class="badge danger">"Failure"</span> }
  </span>
}
