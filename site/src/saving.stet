// Keeps the player's progress in the browser.
import storage
import widgets/toasts
import ./rules/almanac { MapNumber, Puzzle }
import ./rules/ledger { Ledger, Saves }
import ./rules/plan { Plan }
import ./rules/play { Play }
import ./rules/progress { Progress }
import ./rules/round { Round }
import ./rules/routes { Route }

// Plans have a text of their own, so that an older page that saves a round doesn't drop them.
const rounds_key = "onion-rounds"
const plans_key = "onion-plans"

// A slot whose save has failed stops hearing other tabs. So each text is read through one slot,
// which never saves, and is written through another.
live rounds_reader = storage.slot(rounds_key, List<Progress>(), on.outside_change: take_in())
live plans_reader = storage.slot(plans_key, List<Route>(), on.outside_change: take_in())
live rounds_writer = storage.slot(rounds_key, List<Progress>(), shows_notice: false)
live plans_writer = storage.slot(plans_key, List<Route>(), shows_notice: false)

var kept = Ledger(stored())

live shown = @kept.shown()
pub live played = @shown.played
pub live planned = @shown.planned

fn stored() -> Saves {
  Saves { played: @rounds_reader.value, planned: @plans_reader.value }
}

fn take_in() { @kept.take_in(stored(), @plans_reader.found is not none) }

// A tab that was asleep may not have heard what the others saved.
fn read_again() {
  @rounds_reader.read_again()
  @plans_reader.read_again()
  take_in()
}

pub fn save(before: Round, play: Play) {
  read_again()
  if progress.has_moved_on(@played, play.puzzle, before) { return }
  var saves = copy @shown
  progress.record(edit saves.played, play.puzzle, before, play.round)
  routes.record_move(edit saves.planned, play.puzzle.number, before, play.round)
  keep(play.puzzle.number, saves)
}

pub fn save_plan(puzzle: Puzzle, before: Plan, plan: Plan) {
  claim never uses progress.record

  read_again()
  if progress.has_moved_on(@played, puzzle, before.round) { return }
  var saves = copy @shown
  routes.record_stroke(edit saves.planned, puzzle.number, before, plan)
  if saves != @shown { keep(puzzle.number, saves) }
}

// Stores this map's change, and any earlier ones that couldn't be stored.
fn keep(map: MapNumber, saves: Saves) {
  @kept.note(map, saves)
  if write(@kept.to_store()) { warn.stop() } else { warn() }
  read_again()
}

// A plan goes on from its round, so it isn't written unless that has been.
fn write(saves: Saves) -> Bool {
  if saves.played != @rounds_reader.value {
    @rounds_writer.set(saves.played)
    if @rounds_writer.has_failed { return false }
  }

  if saves.planned == @plans_reader.value { return true }
  @plans_writer.set(saves.planned)
  not @plans_writer.has_failed
}

// A slot's own notice wouldn't come back once it was dismissed, however many more saves failed.
action warn() {
  restart if running

  warning = "Your changes couldn't be saved on this device."
  _ = await toasts.show_with_button(warning, "Dismiss", kind: :error, duration: 0s)
}
