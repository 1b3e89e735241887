// Writes a records folder for a test to begin with. It spells the saved form by itself, and uses
// none of the program's types, so that a change to those can't go unnoticed.
import server/scenarios { write_file }
import ./office { image }

// This window keeps any saved batch, whatever the clock shows.
pub const century = "--retention-days 36500"

const record_form = `{"number":NUMBER,"at":"TIME","compared":[CHECKS],"rejected":[]}`
const check_form = `{"key":KEY,"history":{"presentments":[PRESENTMENTS]}}`
const key_form = `{"routing":"021000021","account":"12345","serial":"SERIAL","amount":950.00}`
const presentment_form = `{"sighting":{"batch":NUMBER,"file":"FILE","at":"TIME"},"verdict":VERDICT}`

pub data SavedBatch { at: Text, scans: List<SavedScan> }
pub data SavedScan { file: Text, serial: Int, folder: Text, verdict: Text }

pub fn passed(file: Str, serial: Int) -> SavedScan {
  SavedScan { file, serial, folder: "passed", verdict: `"passed"` }
}

pub fn flagged(file: Str, serial: Int, reason: Str = "not_returned") -> SavedScan {
  SavedScan { file, serial, folder: "flagged", verdict: `{"flagged":"WHY"}`.replace("WHY", reason) }
}

pub fn batch_at(at: Str, scans: [SavedScan]) -> SavedBatch { SavedBatch { at, scans } }

// Writes each batch's images and its journal file. They're numbered from 1.
pub fn write_records(batches: [SavedBatch]) {
  var histories = Map<Int, List<Text>>()
  for index, batch in batches {
    number = index + 1
    name = "{batch.at.cut('T').0}_{number.zero_pad(6)}"
    for scan in batch.scans {
      write_file("out/{scan.folder}/{name}/{scan.file}", image(scan.serial))
      histories.get_or_insert(scan.serial, []).push(presentment_json(number, batch.at, scan))
    }

    serials = Set.of(batch.scans.map(scan => scan.serial))
    checks =
      serials.map(serial => check_json(serial, histories.get(serial) else panic("it was added")))
    write_file("out/journal/{name}.json", record_json(number, batch.at, checks))
  }
}

fn record_json(number: Int, at: Str, checks: [Text]) -> Text {
  record_form.replace("NUMBER", "{number}").replace("TIME", at).replace("CHECKS", checks.join(","))
}

fn check_json(serial: Int, presentments: [Text]) -> Text {
  key = key_form.replace("SERIAL", "{serial}")
  check_form.replace("KEY", key).replace("PRESENTMENTS", presentments.join(","))
}

fn presentment_json(number: Int, at: Str, scan: SavedScan) -> Text {
  presentment_form
    .replace("NUMBER", "{number}")
    .replace("TIME", at)
    .replace("VERDICT", scan.verdict)
    .replace("FILE", scan.file)
}
