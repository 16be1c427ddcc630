// Points to the likely mistakes in an outline. It guesses at slips that people make, and keeps
// only the guesses that the outline's own check accepts once they're put right.
import ./measure { Length }
import ./outline { Walk }
import ./survey { Correction, Leg, Opening, Survey, Turn, Wall }

const max_tape_error = 20  // in mm, in each direction, over the whole outline
const max_hints = 5

// If two lengths are wrong, this many of the likeliest walls in each direction are tried in pairs.
const max_walls_to_pair = 5

// The likeliest come first.
pub table Mistake | question: Str {
  tape_error      | "is it just tape error?"
  wrong_turn      | "is a turn the wrong way?"
  wrong_unit      | "is a length in the wrong unit?"
  swapped_digits  | "are two digits swapped?"
  entered_twice   | "was a wall entered twice?"
  swapped_turns   | "are two turns swapped?"
  missed_wall     | "was a wall missed?"
  misread         | "was a length misread?"
  two_lengths     | "are two lengths wrong?"
}

// Openings from a deleted wall, to add to another. `wall` is its index after the corrections.
pub data Carried { wall: Size, openings: List<Opening> }

// A slip that may have been made, and what would put it right. It hasn't been tried yet.
data Guess { mistake: Mistake, corrections: List<Correction>, carried: Carried? = none }

// A guess that `confirm` has tried. Its corrections, made in order, give a sound outline with room
// for what it carries.
pub type Hint {
  pub readonly mistake: Mistake,
  pub readonly corrections: List<Correction>,
  pub readonly carried: Carried?,
}

// `other_suspects` are the walls, in order, that only `max_hints` kept from a hint about their
// length.
pub data Advice { hints: List<Hint> = [], other_suspects: List<Size> = [] }

pub fn suggest(measured: Survey) -> Advice {
  // If tape error explains the whole gap, there's no blunder to look for. `confirm` allows for that
  // error in every guess, so this one needs no corrections of its own. A sound outline gets none.
  tape_error_alone = Guess { mistake: :tape_error, corrections: [] }
  if confirm(measured, tape_error_alone) is some(hint) {
    return if hint.corrections.is_empty() { Advice {} } else { Advice { hints: [hint] } }
  }

  guesses = turn_guesses(measured) + wall_guesses(measured) + length_guesses(measured)
  var hints = List<Hint>(), other_suspects = List<Size>()
  for guess in likeliest_first(guesses) {
    if hints.size < max_hints {
      if confirm(measured, guess) is some(hint) { hints.push_unique(hint) }
    } else if mismeasured_wall(guess) is some(wall) and confirm(measured, guess) is not none {
      other_suspects.push(wall)
    }
  }

  Advice { hints, other_suspects: other_suspects.sorted() }
}

// Returns none unless the guess is about one wall's length and nothing else.
fn mismeasured_wall(guess: Guess) -> Size? {
  match (guess.mistake, guess.corrections.first()) {
    (:wrong_unit | :swapped_digits | :misread, some(:fix(wall, _))) => wall
    else => none
  }
}

fn likeliest_first(guesses: [Guess]) -> List<Guess> {
  guesses.sorted_by(guess => Int(guess.mistake))
}

// ## Trying a guess

// A blunder usually comes with a little tape error too, so this adds the corrections for that.
fn confirm(measured: Survey, guess: Guess) -> Hint? {
  trial = try corrected(measured, guess.corrections)
  nudges = tape_corrections(trial)
  corrections = with_nudges(guess.corrections, nudges)
  var nudged = if nudges.is_empty() { trial } else { try corrected(measured, corrections) }
  if guess.carried is some(Carried { wall, openings }) {
    for opening in openings {
      nudged.add_opening(wall, opening) catch _ { return none }
    }
  }

  _ = outline.enclose(nudged) catch _ { return none }
  Hint { mistake: guess.mistake, corrections, carried: guess.carried }
}

// A nudge replaces an earlier fix of its wall. No guess renumbers the walls after it has fixed one.
fn with_nudges(take corrections: List<Correction>, nudges: [Correction]) -> List<Correction> {
  for nudge in nudges {
    match corrections.find_where(each => are_fixes_of_the_same_wall(each, nudge)) {
      some(i) => corrections[i] = nudge
      none => corrections.push(nudge)
    }
  }

  corrections
}

fn are_fixes_of_the_same_wall(a: Correction, b: Correction) -> Bool {
  a is :fix(wall, _) and b is :fix(other, _) and wall == other
}

// Returns none if a correction is refused, as when a wall would be too short for its door.
fn corrected(take measured: Survey, corrections: [Correction]) -> Survey? {
  for correction in corrections {
    measured.correct(correction) catch _ { return none }
  }

  measured
}

// Closes a small gap by lengthening the longest wall that can do it. No wall is shortened, so
// taking the hint on trust can't leave the job short of material.
fn tape_corrections(measured: Survey) -> List<Correction> {
  path = outline.walk(measured.walls)
  var corrections = List<Correction>()
  for first in 0..2 {
    short = parallel_walls(measured, first).filter(i => 0 < shortfall(path, i) <= max_tape_error)
    wall = short.max_by(i => measured.walls[i].leg.length) else continue
    length = closing_length(measured, path, wall) else continue
    corrections.push(resized(measured, wall, length))
  }

  corrections
}

// Every turn is square, so every second wall is parallel.
fn parallel_walls(measured: Survey, first: Size) -> List<Size> {
  var walls = List<Size>()
  for wall in first..measured.walls.size by 2 { walls.push(wall) }
  walls
}

// How much longer this wall would have to be, to close the part of the gap that lies along it.
fn shortfall(path: Walk, wall: Size) -> Int {
  segment = path.segments[wall]
  path.end.x * (segment.from.x - segment.to.x).sign()
    + path.end.y * (segment.from.y - segment.to.y).sign()
}

fn closing_length(measured: Survey, path: Walk, wall: Size) -> Length? {
  Length.of(measured.walls[wall].leg.length + shortfall(path, wall))
}

fn resized(measured: Survey, wall: Size, length: Length) -> Correction {
  :fix(wall, Leg { ..measured.walls[wall].leg, length })
}

// ## Guesses

fn turn_guesses(measured: Survey) -> List<Guess> {
  var guesses = List<Guess>()
  for i, wall in measured.walls {
    guesses.push(Guess { mistake: :wrong_turn, corrections: [turned_round(measured, i)] })
    if i > 0 and measured.walls[i - 1].leg.turn != wall.leg.turn {
      corrections: List<Correction> = [turned_round(measured, i - 1), turned_round(measured, i)]
      guesses.push(Guess { mistake: :swapped_turns, corrections })
    }
  }

  guesses
}

fn turned_round(measured: Survey, wall: Size) -> Correction {
  leg = measured.walls[wall].leg
  :fix(wall, Leg { ..leg, turn: if leg.turn is :left { :right } else { :left } })
}

// A room has an even number of walls, so an odd number has one too many or one too few.
fn wall_guesses(measured: Survey) -> List<Guess> {
  var guesses = List<Guess>()
  if measured.walls.size % 2 == 0 { return guesses }
  for i in 1..measured.walls.size {
    if entered_twice(measured, i - 1) is some(guess) { guesses.push(guess) }
  }

  if walked_past_the_start(measured) is some(guess) { guesses.push(guess) }

  // The last wall is the easiest to forget. One that's missing before wall 1 goes there too.
  for position in reverse 1..measured.walls.size + 1 {
    for turn in Turn.all {
      trial = corrected(copy measured, [:insert(position, Leg { length: 1, turn })]) else continue
      length = closing_length(trial, outline.walk(trial.walls), position) else continue
      guesses.push(Guess {
        mistake: :missed_wall,
        corrections: [:insert(position, Leg { length, turn })],
      })
    }
  }

  guesses
}

// Two readings of one wall may differ by tape error.
fn repeats(first: Wall, second: Wall) -> Bool {
  first.leg.turn == second.leg.turn
    and (first.leg.length - second.leg.length).abs() <= max_tape_error
}

// A worker who walks on past the start enters wall 1 again. The first entry is always the one
// that's kept, since a floor's direction goes by whichever wall comes first.
fn walked_past_the_start(measured: Survey) -> Guess? {
  extra = measured.walls.size - 1
  (first, last) = (measured.walls[0], measured.walls[extra])
  if not repeats(first, last) { return none }

  var corrections: List<Correction> = [:delete(extra)]
  if not last.openings.is_empty() and last.leg.length > first.leg.length {
    corrections.push(resized(measured, 0, last.leg.length))
  }

  Guess { mistake: :entered_twice, corrections, carried: carried_over(measured, extra, 0) }
}

fn entered_twice(measured: Survey, first: Size) -> Guess? {
  second = first + 1
  if not repeats(measured.walls[first], measured.walls[second]) { return none }
  is_first_kept = keeps_first(measured.walls[first], measured.walls[second])
  (kept, extra) = if is_first_kept { (first, second) } else { (second, first) }
  Guess {
    mistake: :entered_twice,
    corrections: [:delete(extra)],
    carried: carried_over(measured, extra, kept),
  }
}

// If both entries have openings, the longer is kept, since the other's are sure to fit within it.
fn keeps_first(first: Wall, second: Wall) -> Bool {
  if second.openings.is_empty() { return true }
  not first.openings.is_empty() and first.leg.length >= second.leg.length
}

// An opening that overlaps one in the kept wall is taken to be that one, measured again.
fn carried_over(measured: Survey, deleted: Size, kept: Size) -> Carried? {
  present = measured.walls[kept].openings
  openings = measured.walls[deleted].openings.filter(
    opening => not present.any(other => survey.overlap(other, opening))
  )
  if openings.is_empty() { return none }
  Carried { wall: if kept > deleted { kept - 1 } else { kept }, openings }
}

fn length_guesses(measured: Survey) -> List<Guess> {
  along = suspect_lengths(measured, parallel_walls(measured, 0))
  across = suspect_lengths(measured, parallel_walls(measured, 1))
  if along.is_empty() or across.is_empty() { return along + across }

  // A gap in both directions takes a wrong length in each.
  var pairs = List<Guess>()
  for a in along.first_items(max_walls_to_pair) {
    for b in across.first_items(max_walls_to_pair) {
      pairs.push(Guess { mistake: :two_lengths, corrections: a.corrections + b.corrections })
    }
  }

  pairs
}

fn suspect_lengths(measured: Survey, walls: [Size]) -> List<Guess> {
  path = outline.walk(measured.walls)
  var guesses = List<Guess>()

  // Of two equally likely guesses, the one that makes the room larger is the safer to lead with.
  for wall in walls.sorted_by(i => -shortfall(path, i)) {
    if shortfall(path, wall).abs() <= max_tape_error { continue }
    needed = closing_length(measured, path, wall) else continue
    mistake = explain_length(measured.walls[wall].leg.length, needed)
    guesses.push(Guess { mistake, corrections: [resized(measured, wall, needed)] })
  }

  likeliest_first(guesses)
}

// Returns the slip that could have turned about `needed` into `entered`.
fn explain_length(entered: Length, needed: Length) -> Mistake {
  // A slip has to account for nine tenths of the difference, or it's just a coincidence.
  leeway = min(max_tape_error, (needed - entered).abs() / 10)
  if any_is_near(in_other_units(entered), needed, leeway) { return :wrong_unit }
  if any_is_near(with_digits_swapped(entered), needed, leeway) { return :swapped_digits }
  :misread
}

fn any_is_near(readings: [Int], needed: Length, leeway: Int) -> Bool {
  readings.any(reading => (reading - needed).abs() <= leeway)
}

fn in_other_units(length: Length) -> List<Int> {
  var readings = List<Int>()
  for factor in [10, 100, 1_000] {
    readings.push(length * factor)
    if length % factor == 0 { readings.push(length / factor) }
  }

  readings
}

fn with_digits_swapped(length: Length) -> List<Int> {
  digits = "{length}".into_bytes()
  List.filled_by(digits.size - 1, i => {
    var swapped = copy digits
    swapped.swap(i, i + 1)
    swapped.to_int() else panic("digits in any order are a number")
  })
}
