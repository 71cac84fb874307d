// Reads the line's file, which describes the pipe, its stations and the pigs to follow.
import json { Json }
import math { pi }
import settings
import system
import url as urls
import web
import ./arrival { Tolerance }
import ./pig { Launch }
import ./report { Reader }
import ./route { Point, Route }
import ./station { Allowance, Station }

pub data Config {
  route: Route,
  tolerance: Tolerance,
  meter_stale_after: Duration,
  trip_gap: Duration,
  stations: List<Station>,
  launches: List<Launch>,
}

pub fn Config.first_launch(self) -> Moment {
  @launches.map(launch => launch.at).min() else panic("there's always a pig")
}

pub fn Config.reader(self) -> Reader {
  tripping = @route.points.filter(point => not point.names_pigs).map(point => point.name)
  Reader { first_launch: @first_launch(), tripping_signalers: Set.of(tripping) }
}

type Name = Text
  where not it.is_blank() and not it.chars.any(c => c.is_unsafe_to_print()),
    "must be printable, and not blank"

type Thousandths = Decimal(3)
type Chainage = Thousandths where 0 <= it <= 10_000_000
type Bore = Thousandths where 10 <= it <= 5_000
type Speed = Thousandths where 0.001 <= it <= 100
type StaleSeconds = Int where 1 <= it <= 86_400
type GapSeconds = Int where 0 <= it <= 3_600

data SignalerEntry is Json { name: Name, chainage_m: Chainage, names_pigs: Bool = true }
data PigEntry is Json { id: Name, launched_at: Moment, planned_speed_m_s: Speed }

data StationEntry {
  name: Name,
  url: system.Setting,
  backup_url: system.Setting?,
  allowance: Allowance,
  signalers: List<SignalerEntry> = [],
  has_meter: Bool = false,
}

StationEntry is Json { null_is_none = false }

data LineFile is Json {
  bore_mm: Bore,
  launcher_chainage_m: Chainage = 0,
  window_percent: Tolerance = 20,
  meter_stale_after_s: StaleSeconds = 900,
  trip_gap_s: GapSeconds = 30,
  stations: List<StationEntry>,
  pigs: List<PigEntry>,
}

pub type Invalid { reason: Text }

pub Invalid is Shown {
  fn text(self) -> LogLine { system.unquoted_line(@reason) }
}

fn refuse_repeats(what: Str, names: [Text]) {
  var seen = Set<Text>()
  for name in names {
    if not seen.add(name) { fail Invalid { reason: "the {what} {name} is listed twice" } }
  }
}

// Returns a URL in lowercase, without escapes in its path, a final slash or its scheme's usual
// port. Returns none if it has no scheme or host, or isn't a URL.
fn plain_url(url: Str) -> Text? {
  parts = try urls.parse(url)
  scheme = try parts.normalized_scheme()
  usual_port = if scheme == "https" { 443 } else { 80 }
  port = if parts.port is some(number) and number != usual_port { ":{number}" } else { "" }
  path = (try parts.path.bytes.percent_decode()).utf8_lossy()
  query = parts.query.map(text => "?{text}") else ""
  "{scheme}://{try parts.normalized_host()}{port}{path.trim_suffix("/")}{query}".lower_ascii()
}

fn LineFile.route(self) -> Route {
  signalers = @stations.flat_map(station => station.signalers)
  if signalers.is_empty() {
    fail Invalid { reason: "there has to be at least one signaler" }
  }

  refuse_repeats("signaler", signalers.map(signaler => signaler.name))

  var points: List<Point> = [Point { name: "the launcher", chainage: @launcher_chainage_m.units }]
  for signaler in signalers.sorted_by(signaler => signaler.chainage_m.units) {
    previous = points[points.size - 1]
    if signaler.chainage_m.units <= previous.chainage {
      fail Invalid { reason: "the signaler {signaler.name} has to be beyond {previous.name}" }
    }

    points.push(Point {
      name: signaler.name,
      chainage: signaler.chainage_m.units,
      names_pigs: signaler.names_pigs,
    })
  }

  radius = F64(@bore_mm.units) / 2_000.0
  Route {
    points,
    cross_section: (pi * radius * radius).round().to_int() else panic("it's in range"),
  }
}

fn StationEntry.bad_url(self) -> Invalid {
  Invalid { reason: "the station {@name} needs a plain http:// or https:// URL" }
}

fn StationEntry.site(self, address: system.Setting) -> web.Site {
  url = settings.parse_url(address) else fail @bad_url()
  web.site(url) catch _ { fail @bad_url() }
}

fn StationEntry.plain_urls(self) -> List<Text> {
  var plain: List<Text> = [plain_url(@url) else fail @bad_url()]
  if @backup_url is some(backup) { plain.push(plain_url(backup) else fail @bad_url()) }
  plain
}

fn StationEntry.station(self, route: Route) -> Station {
  signalers: List<Size> = @signalers.map(signaler => {
    route.points.find_where(point => point.chainage == signaler.chainage_m.units)
      else panic("the route has every signaler")
  })

  Station {
    name: @name,
    site: @site(@url),
    backup_site: @backup_url.map(backup => @site(backup)),
    allowance: @allowance,
    signalers,
    has_meter: @has_meter,
  }
}

fn PigEntry.launch(self) -> Launch {
  Launch { id: @id, at: @launched_at, planned_speed: @planned_speed_m_s.units }
}

fn LineFile.config(self) -> Config {
  if @pigs.is_empty() { fail Invalid { reason: "there has to be at least one pig" } }
  if @stations.count(station => station.has_meter) != 1 {
    fail Invalid { reason: "exactly one station has to have has_meter set" }
  }

  refuse_repeats("pig", @pigs.map(pig => pig.id))
  refuse_repeats("station", @stations.map(station => station.name))

  // A station that's listed under two names would get twice its allowance.
  refuse_repeats("URL", @stations.flat_map(station => station.plain_urls()))

  route = @route()
  stations = @stations.map(entry => entry.station(route))
  Config {
    route,
    tolerance: @window_percent,
    meter_stale_after: 1s * @meter_stale_after_s,
    trip_gap: 1s * @trip_gap_s,
    stations,
    launches: @pigs.map(pig => pig.launch()),
  }
}

// Call this inside `settings.load`, which is what lets the file name hosts.
pub fn read(file: Path) -> Config { settings.read_json<LineFile>(file).config() }
