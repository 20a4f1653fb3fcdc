// A record's model and accession number.
import ../rules/sheet { Sheet }
import ../wording

pub view RecordName(sheet: Sheet) {
  <span class="record-name">
    <b>{sheet.plan.name}</b>
    " "
    <bdi class="accession" class.missing={sheet.accession is none}>{wording.accession(sheet)}</bdi>
  </span>
}
