// What the command line says about each log's timestamps.
import glob
import printf
import system
import time
import zone
import ./dating { Style }
import ./disk { FileId, id_of }
import ./missing { MissingLog }
import ./names { name_of }
import ./patterns { Match }
import ./stamps { Format }

type Change = offset(Duration) | zone(zone.Zone) | format(Format)
type Rule { name: Text, change: Change }

pub type Styles { local: zone.Zone, rules: List<Rule> }

// Some of the rules, by their positions.
pub data Choice { rules: Set<Size> = Set() }

pub fn Choice.add(edit self, other: Choice) { @rules.add_all(other.rules) }

pub data InvalidValue { message: Text }

// Each list has pairs of a log's name and a value.
pub fn Styles.new(
  take local: zone.Zone,
  offsets: [(Text, Text)],
  zones: [(Text, Text)],
  formats: [(Text, Text)],
) -> Styles {
  var rules = List<Rule>()
  for (name, text) in offsets {
    offset = time.parse_duration(text.trim_prefix("+"))
      else fail InvalidValue { message: "--offset: {text} isn't a length of time, such as -1.5s" }

    rules.push(Rule { name, change: :offset(offset) })
  }

  for (name, text) in zones {
    found = find_zone(text)
      else fail InvalidValue { message: "--zone: this machine has no time zone named {text}" }

    rules.push(Rule { name, change: :zone(found) })
  }

  for (name, text) in formats {
    format = Format.of(text) else fail InvalidValue {
      message: "--format: {text} isn't a strptime pattern for a date and time",
    }

    rules.push(Rule { name, change: :format(format) })
  }

  Styles { local, rules }
}

fn find_zone(name: Str) -> zone.Zone? {
  if name == "UTC" { zone.Zone.new_utc() } else { zone.parse_tzif(system.time_zone_named(name)) }
}

pub fn Styles.has_rules(self) -> Bool { not @rules.is_empty() }

fn Styles.fitting(self, path: Str, label: Str) -> Choice {
  names = [printf.replace_control_chars(label), "{path}", "{name_of(path)}"]
  var choice = Choice {}
  for at, rule in @rules {
    if names.any(name => glob.matches_wildcard(rule.name, name)) { choice.rules.add(at) }
  }

  choice
}

// A file has the rules for every name that it's matched by, whichever of them it's shown under.
pub fn Styles.by_file(self, matches: [Match]) -> Map<FileId, Choice> {
  var choices = Map<FileId, Choice>()
  for found in matches {
    choices.get_or_insert(id_of(found.stat), Choice {}).add(@fitting(found.path, found.label))
  }

  choices
}

pub fn Styles.for_missing(self, log: MissingLog) -> Choice {
  var choice = Choice {}
  for absent in log.matches { choice.add(@fitting(absent.path, absent.label)) }
  choice
}

// Where rules disagree, the last one wins.
pub fn Styles.style_for(self, choice: Choice) -> Style {
  var style = Style { zone: @local, choice }
  for at, rule in @rules {
    if not choice.rules.has(at) { continue }
    match rule.change {
      :offset(offset) => style.offset = offset
      :zone(found) => style.zone = found
      :format(format) => style.format = format
    }
  }

  style
}

// Returns the names, perhaps mistyped, of the other rules.
pub fn Styles.unused_names(self, used: Choice) -> List<Text> {
  var names = List<Text>()
  for at, rule in @rules {
    if not used.rules.has(at) { names.push(rule.name) }
  }

  names
}
