import io
import system { FakeDisk }

with Fs, Disk, FileInfo, FileControl = FakeDisk.new()

const sample = """
  \{"bore_mm": 500,
   "stations": [
     \{"name": "South", "url": "http://south", "allowance": \{"requests": 6, "per_seconds": 60\},
      "signalers": [\{"name": "C", "chainage_m": 4000.125\}, \{"name": "B", "chainage_m": 3000\}]\},
     \{"name": "North", "url": "http://north", "allowance": \{"requests": 2, "per_seconds": 30\},
      "has_meter": true, "signalers": [\{"name": "A", "chainage_m": 1000\}]\}],
   "pigs": [\{"id": "P1", "launched_at": "2027-01-15T08:00:00Z", "planned_speed_m_s": 1.5\}]\}
  """

fn loaded(text: Str) -> Config {
  io.save("line.json", text)
  settings.load(() => read("line.json"))
}

// Returns the message with which the sample is refused after an edit.
fn refusal(from: Str, to: Str) -> Text {
  expect sample.contains(from)
  _ = loaded(sample.replace(from, to)) catch e { return "{e}" }
  "it was accepted"
}

test "signalers are put in order along the line, whatever their order in the file" {
  config = loaded(sample)
  expect config.route.points.map(point => "{point.name} {point.chainage}")
    == ["the launcher 0", "A 1000000", "B 3000000", "C 4000125"]
  expect config.stations.map(station => station.signalers) == [[3, 2], [1]]
  expect config.route.cross_section == 196_350 and config.tolerance == 20
  expect config.meter_stale_after == 900s and config.trip_gap == 30s
  expect config.route.points.all(point => point.names_pigs)
  expect config.launches[0].planned_speed == 1_500
}

test "the file's own settings take the place of the defaults" {
  percent = each(0, 35, 100)
  given = "500, \"window_percent\": {percent}, \"launcher_chainage_m\": 12.5,"
  config = loaded(sample.replace("500,", given))
  expect config.tolerance == percent and config.route.points[0].chainage == 12_500
}

test "the meter may be stale after 1 to 86,400 whole seconds, and any other value is refused" {
  for seconds in [1, 86_400] {
    config = loaded(sample.replace("500,", "500, \"meter_stale_after_s\": {seconds},"))
    expect config.meter_stale_after == 1s * seconds
  }

  for value in ["0", "86401", "1.5", "-1", "null", `"900"`, "true", "1e30"] {
    expect refusal("500,", "500, \"meter_stale_after_s\": {value},").contains("meter_stale_after_s")
  }
}

test "the gap between trips may be 0 to 3,600 whole seconds, and any other value is refused" {
  for seconds in [0, 3_600] {
    expect loaded(sample.replace("500,", "500, \"trip_gap_s\": {seconds},")).trip_gap
      == 1s * seconds
  }

  for value in ["-1", "3601", "1.5", "null", `"30"`, "true", "1e30"] {
    expect refusal("500,", "500, \"trip_gap_s\": {value},").contains("trip_gap_s")
  }
}

test "a signaler may say whether it names pigs, and any other value is refused" {
  for names_pigs in [false, true] {
    config = loaded(sample.replace("3000", "3000, \"names_pigs\": {names_pigs}"))
    expect config.route.points.map(point => point.names_pigs) == [true, true, names_pigs, true]
    expect config.reader().tripping_signalers.has("B") != names_pigs
  }

  for value in [`"no"`, `"false"`, "0", "null"] {
    expect refusal("3000", "3000, \"names_pigs\": {value}").contains("names_pigs")
  }
}

test "each station keeps its own allowance and meter, and each pig its launch" {
  config = loaded(sample)
  expect config.stations.map(station => (station.name, station.allowance, station.has_meter)) == [
    ("South", Allowance { requests: 6, per_seconds: 60 }, false),
    ("North", Allowance { requests: 2, per_seconds: 30 }, true),
  ]
  expect config.launches
    == [Launch { id: "P1", at: Moment.from_seconds(1_800_000_000), planned_speed: 1_500 }]
}

test "the narrowest and widest bores have a cross-section" {
  expect loaded(sample.replace("500,", "10,")).route.cross_section == 79
  expect loaded(sample.replace("500,", "5000,")).route.cross_section == 19_634_954
}

test "the most that a line could carry is its bore at 100 m/s" {
  flows =
    ["10,", "500,", "5000,"].map(bore => loaded(sample.replace("500,", bore)).route.max_flow())
  expect flows == [8, 19_635, 1_963_496]
}

test "a line that makes no sense is refused" {
  expect refusal("3000", "1000") == "the signaler A has to be beyond B"
  expect refusal("500,", `500, "launcher_chainage_m": 1000,`)
    == "the signaler A has to be beyond the launcher"
  expect refusal(`"B"`, `"A"`) == "the signaler A is listed twice"
  expect refusal(`"North"`, `"South"`) == "the station South is listed twice"
  expect refusal("//north", "//SOUTH/") == "the URL http://south is listed twice"
  expect refusal("//north", "//south:80") == "the URL http://south is listed twice"
  expect refusal("//north", "//south:8080") == "it was accepted"
  expect refusal("http://north", "ftp://north")
    == "the station North needs a plain http:// or https:// URL"
  expect refusal("true", "false") == "exactly one station has to have has_meter set"
  expect refusal(`"name": "South",`, `"name": "South", "has_meter": true,`)
    == "exactly one station has to have has_meter set"
  expect refusal(
    "1.5}",
    `1.5}, {"id": "P1", "launched_at": "2027-01-15T09:00:00Z", "planned_speed_m_s": 1}`,
  ) == "the pig P1 is listed twice"
}

test "a station that's listed again with its URL spelled another way is refused" {
  (first, second) = each(
    ("//south?unit=1", "//south:80?unit=1"),
    ("//south/a?unit=1", "//south/a/?unit=1"),
    ("//south:8001", "//south:08001"),
    ("//south", "//south."),
    ("//south/a-b", "//south/a%2Db"),
  )
  expect loaded(sample.replace("//south", first).replace("//north", second)) fails Invalid { .. }
}

// Returns the message with which the sample is refused if North has this JSON as its `backup_url`.
fn backup_refusal(value: Str) -> Text {
  refusal(`"http://north"`, "\"http://north\", \"backup_url\": {value}")
}

test "a station may have a backup address" {
  config = loaded(sample.replace(`"has_meter"`, `"backup_url": "https://cell/north", "has_meter"`))
  expect config.stations.map(station => station.backup_site is not none) == [false, true]
}

test "a bad backup address is refused as a bad url is" {
  for value in [
    `""`,
    `"cell"`,
    `"ftp://cell"`,
    `"http://"`,
    `"http://me@cell"`,
    `"http://cell#a"`,
  ] {
    expect backup_refusal(value) == "the station North needs a plain http:// or https:// URL"
    expect backup_refusal(value) == refusal(`"http://north"`, value)
  }

  for value in ["null", "80", `["http://cell"]`] {
    expect backup_refusal(value).contains(":5: backup_url")
    expect backup_refusal(value) == refusal(`"http://north"`, value).replace("url", "backup_url")
  }
}

test "an address is refused if it's listed twice, under either key" {
  expect backup_refusal(`"http://north/"`) == "the URL http://north is listed twice"
  expect backup_refusal(`"HTTP://south:80"`) == "the URL http://south is listed twice"
  expect loaded(
    sample.replace(`"allowance"`, `"backup_url": "http://cell", "allowance"`)
  ) fails Invalid { reason: "the URL http://cell is listed twice" }
}

test plain_url {
  "https://Host:443/a/" => "https://host/a"
  "http://host:443"     => "http://host:443"
  "http://host/a:80"    => "http://host/a:80"
}

test "a line needs a signaler and a pig" {
  expect loaded("{sample.cut_text(`"pigs"`).0} \"pigs\": []\}") fails Invalid {
    reason: "there has to be at least one pig",
  }

  expect loaded(
    sample
      .replace(`{"name": "A", "chainage_m": 1000}`, "")
      .replace(`{"name": "C", "chainage_m": 4000.125}, {"name": "B", "chainage_m": 3000}`, "")
  ) fails Invalid { reason: "there has to be at least one signaler" }
}

test "a value that's out of range or misspelled is refused by name" {
  expect refusal(`"requests": 6`, `"requests": 0`).contains(":3: requests must be 1 to")
  expect refusal("1.5", "0").contains(":7: planned_speed_m_s")
  expect refusal("3000", "-1").contains(":4: chainage_m")
  expect refusal(`"P1"`, `"P\n1"`).contains(":7: id: must be printable")
  expect refusal("has_meter", "has_metre").contains("has_metre")
}
