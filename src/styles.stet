// What the command line says about each log's timestamps.
import glob
import system
import time
import zone
import ./dating { Style }
import ./patterns
import ./stamps { Format }

type Change = offset(Duration) | zone(zone.Zone) | format(Format)
type Rule { name: Text, change: Change }

pub type Styles { local: zone.Zone, rules: List<Rule> }

pub data InvalidValue { message: Text }

// Each list has pairs of a log's name and a value.
pub fn Styles.new(
  take local: zone.Zone,
  offsets: [(Text, Text)],
  zones: [(Text, Text)],
  formats: [(Text, Text)],
) -> Styles {
  var rules = List<Rule>()
  for (name, text) in offsets {
    offset = time.parse_duration(text.trim_prefix("+"))
      else fail InvalidValue { message: "--offset: {text} isn't a length of time, such as -1.5s" }

    rules.push(Rule { name, change: :offset(offset) })
  }

  for (name, text) in zones {
    found = find_zone(text)
      else fail InvalidValue { message: "--zone: this machine has no time zone named {text}" }

    rules.push(Rule { name, change: :zone(found) })
  }

  for (name, text) in formats {
    format = Format.of(text) else fail InvalidValue {
      message: "--format: {text} isn't a strptime pattern for a date and time",
    }

    rules.push(Rule { name, change: :format(format) })
  }

  Styles { local, rules }
}

fn find_zone(name: Str) -> zone.Zone? {
  if name == "UTC" { zone.Zone.new_utc() } else { zone.parse_tzif(system.time_zone_named(name)) }
}

// Where rules disagree, the last one wins.
pub fn Styles.for_log(self, path: Str, label: Str) -> Style {
  var style = Style { zone: @local }
  for rule in @rules {
    if not rule.applies_to(path, label) { continue }
    match rule.change {
      :offset(offset) => style.offset = offset
      :zone(found) => style.zone = found
      :format(format) => style.format = format
    }
  }

  style
}

// Returns the names, perhaps mistyped, that fit none of these files.
pub fn Styles.unused_names(self, matches: [patterns.Match]) -> List<Text> {
  @rules
    .filter(rule => not matches.any(found => rule.applies_to(found.path, found.label)))
    .map(rule => rule.name)
}

fn Rule.applies_to(self, path: Str, label: Str) -> Bool {
  [label, path, patterns.name_of(path)].any(text => glob.matches_wildcard(@name, text))
}
