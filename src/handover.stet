// Surveys one log's history, and divides it into strands. A file that's followed may get more lines
// for its last entry, so that entry's span has a strand to itself, and the file's tail comes next
// in it. The spans in between share a strand.
import ./dating { Dater }
import ./grep { Grep }
import ./piece { Piece }
import ./replay { Replay }
import ./sieve { Sieve }
import ./snapshot { Opened, Snapshot }
import ./strand { Split, Strand }
import ./survey { Cut, Survey }
import ./tail { Tail }
import ./warnings { Warnings }
import ./window { Window }

// The followed files whose latest entry began in one piece, and what their next lines follow.
data Home { entry_piece: Size?, dater: Dater, sieve: Sieve, tails: List<Tail> = [] }

type Homes {
  label: Text,
  all: List<Home> = [],

  // A file that ends in half a line is followed only if the next file doesn't finish that.
  undecided: Tail? = none,
}

// Returns the strands that take the place of a log's first one, oldest first. The files that they
// need are added to `pieces`.
pub fn hand_over(
  take snapshot: Snapshot,
  take strand: Strand,
  edit pieces: List<Piece>,
  window: Window,
  grep: Grep?,
  now: MonotonicTime,
  edit warnings: Warnings,
) -> List<Strand> {
  claim every part in result { part.name.path == (old strand).name.path }

  today = Clock.now()
  first = pieces.size
  var survey = Survey(window, strand.dater, today, grep)
  var homes = Homes { label: strand.label }
  for file in take snapshot.rotated {
    homes.add_rotated(file, edit survey, edit pieces, edit warnings)
  }

  var current: Tail? = none
  if take snapshot.current is some(file) {
    // Its own half line is its tail's to finish.
    _ = homes.read(take file.piece, edit survey, edit pieces, edit warnings)
    current = take file.tail
  }

  homes.settle(survey)
  if survey.cut is some(cut) {
    next = current?.opening else strand.tails.first()?.opening
    var tail = homes.take_owner_of(cut.text) else Tail.of_cut_line(cut.text, next, now)
    tail.mark_cut()
    homes.push(tail)
  }

  if take current is some(tail) { homes.push(tail) }
  for tail in take replace(edit strand.tails, []) { homes.push(tail) }
  for at in first..pieces.size {
    if not survey.spans.any(span => span.start.piece <= at <= span.end.piece) { pieces[at].close() }
  }

  strands = into_strands(homes.all, survey, strand, today, now)
  newest = strands.last() else panic("the newest entry has a home")
  newest.report_odd_times(edit warnings)
  strands
}

fn Homes.add_rotated(
  edit self,
  take file: Opened,
  edit survey: Survey,
  edit pieces: List<Piece>,
  edit warnings: Warnings,
) {
  Opened { piece, tail } = take file
  half = @read(piece, edit survey, edit pieces, edit warnings)
  if tail is not none { @settle(survey) }
  if half is some(cut) and not cut.text.is_empty() {
    survey.carry(cut, edit pieces, dead_end => @give_up_on(dead_end, edit warnings))
    @undecided = tail
  } else if take tail is some(followed) {
    @push(followed)
  }
}

// Returns the piece's last half line, or none if it couldn't be read to its end.
fn Homes.read(
  edit self,
  take piece: Piece,
  edit survey: Survey,
  edit pieces: List<Piece>,
  edit warnings: Warnings,
) -> Cut? {
  at = pieces.size
  pieces.push(piece)
  if not pieces[at].is_gap() {
    {
      return survey.read(edit pieces, at, half => @give_up_on(half, edit warnings))
    } catch e {
      warnings.failure(e.message)
    }
  }

  survey.skip_gap(half => @give_up_on(half, edit warnings))
  none
}

// Makes the last home that of the survey's latest entry.
fn Homes.settle(edit self, survey: Survey) {
  var home = Home { entry_piece: survey.entry_piece, dater: survey.dater, sieve: survey.sieve }
  if @all.last() is some(last) and last.entry_piece == survey.entry_piece {
    home.tails = take (@all.pop() else panic("there's a last home")).tails
  }

  @all.push(home)
}

fn Homes.push(edit self, take tail: Tail) { @all[@all.size - 1].tails.push(tail) }

// The next file doesn't finish this half line, but its own file still may.
fn Homes.give_up_on(edit self, half: [u8], edit warnings: Warnings) {
  match take @take_owner_of(half) {
    some(tail) => @push(tail)
    none => warnings.unfinished_line(@label, half)
  }
}

fn Homes.take_owner_of(edit self, half: [u8]) -> Tail? {
  tail = try @undecided.take()
  if tail.unfinished_line() == half { tail } else { none }
}

fn into_strands(
  take homes: List<Home>,
  survey: Survey,
  original: Strand,
  today: Moment,
  now: MonotonicTime,
) -> List<Strand> {
  window = survey.window
  var strands = List<Strand>(), rest = survey.spans[..]
  for home in take homes {
    older = rest.count(span => home.entry_piece is some(piece) and span.start.piece < piece)
    own = rest.count(span => span.start.piece == home.entry_piece)
    if older > 0 {
      var between = original.sibling(home.dater, home.sieve)
      between.replay = Replay(rest[..older], window, today)
      strands.push(between)
    }

    var followed = original.sibling(home.dater, home.sieve)
    followed.replay = Replay(rest[older..older + own], window, today)
    followed.tails = take home.tails
    strands.push(followed)
    rest = rest[older + own..]
  }

  for edit newer in strands[1..] { newer.split = Split { seen: now, is_old: true } }
  strands
}
