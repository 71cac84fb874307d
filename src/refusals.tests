// These tests run the real main on a sound file, after edits that should get it refused.
import server/scenarios { CommandResult, run_command }
import ./rig { with_file }

with scenarios

const p1 = `{"id": "P1", "launched_at": "2027-01-15T08:00:00Z", "planned_speed_m_s": 1}`

const sound_file = """
  \{"bore_mm": 500,
   "stations": [
     \{"name": "North", "url": "http://127.0.0.1:8001", "has_meter": true,
      "allowance": \{"requests": 6, "per_seconds": 60\},
      "signalers": [\{"name": "A", "chainage_m": 3600\}]\},
     \{"name": "South", "url": "http://127.0.0.1:8002",
      "allowance": \{"requests": 6, "per_seconds": 60\},
      "signalers": [\{"name": "B", "chainage_m": 7200\}, \{"name": "C", "chainage_m": 10800\}]\}],
   "pigs": [{p1}]\}
  """

data Edit { from: Text, to: Text }

// Adds a key and its value to an object of the file, after this text.
fn add(after: Str, key: Str, value: Str) -> Edit {
  Edit { from: after, to: "{after}, \"{key}\": {value}" }
}

fn setting(key: Str, value: Str) -> Edit { add(`"bore_mm": 500`, key, value) }

fn names_pigs(value: Str) -> Edit { add(`"chainage_m": 3600`, "names_pigs", value) }

fn backup(station: Str, url: Str) -> Edit {
  add("\"name\": \"{station}\"", "backup_url", "\"{url}\"")
}

fn expect_refusal(edits: [Edit], complaint: Str, arguments: Str = "line.json") {
  var file: Text = sound_file
  for change in edits {
    expect file.contains(change.from)
    file = file.replace(change.from, change.to)
  }

  with_file(file, () => {
    run = run_command(arguments)
    expect run.exit_code == 2 and run.stdout == "" and run.stderr.contains(complaint)
  })
}

// Good edits are shown by the file's being refused only for a second P1.
fn expect_no_complaint(take edits: List<Edit>) {
  edits.push(Edit { from: p1, to: "{p1}, {p1}" })
  expect_refusal(edits, "the pig P1 is listed twice")
}

test "a bad command line or file ends with 2" {
  with_file("\{\}", () => {
    expect run_command("").exit_code == 2
    expect run_command("missing.json").exit_code == 2
    expect run_command("line.json")
      == CommandResult { exit_code: 2, stderr: "pigwatch: \"line.json\":1: bore_mm is needed\n" }
  })
}

test "a file with a bad value ends with 2, and names it" {
  (from, to, complaint) = each(
    (p1, "", "at least one pig"),
    (`"bore_mm": 500`, `"bore_mm": 9.999`, "bore_mm"),
    (`"per_seconds": 60`, `"per_seconds": 86401`, "per_seconds"),
    ("2027-01-15T08:00:00Z", "2027-01-15 08:00", "launched_at"),
    (`"name": "A"`, `"name": " "`, "blank"),
  )
  expect_refusal([Edit { from, to }], complaint)
}

test "a file with a bad setting ends with 2, and names it" {
  (key, value) = each(
    ("window_percent", "101"),
    ("meter_stale_after_s", "0"),
    ("meter_stale_after_s", "86401"),
    ("meter_stale_after_s", "1.5"),
    ("trip_gap_s", "-1"),
    ("trip_gap_s", "3601"),
    ("trip_gap_s", "1.5"),
  )
  expect_refusal([setting(key, value)], key)
}

test "a file with a bad names_pigs ends with 2, and names it" {
  expect_refusal([names_pigs(`"no"`)], "names_pigs")
}

test "a file with a bad or repeated backup_url ends with 2, and says so" {
  (url, complaint) = each(
    ("ftp://127.0.0.1:9002", "the station South needs"),
    ("http://127.0.0.1:8002/", "8002 is listed twice"),
    ("HTTP://127.0.0.1:8001", "8001 is listed twice"),
  )
  expect_refusal([backup("South", url)], complaint)
}

test "a file in which two stations share a backup_url ends with 2, and says so" {
  edits = [backup("North", "http://127.0.0.1/spare"), backup("South", "http://127.0.0.1:80/spare")]
  expect_refusal(edits, "spare is listed twice")
}

test "settings at their limits, and sound backups, get no complaint" {
  expect_no_complaint(
    each(
      [setting("meter_stale_after_s", "1")],
      [setting("meter_stale_after_s", "86400")],
      [setting("trip_gap_s", "0"), names_pigs("false")],
      [setting("trip_gap_s", "3600"), names_pigs("true")],
      [backup("North", "http://127.0.0.1:9001"), backup("South", "http://127.0.0.1:9002")],
    )
  )
}

test "a refresh of under a second ends with 2, and names the option" {
  expect_refusal(
    [],
    each("refresh", "must be at least 1s"),
    "line.json --refresh {each("0s", "999ms")}",
  )
}
