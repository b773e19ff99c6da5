// Keeps the player's progress in the browser.
import storage
import widgets/toasts
import ./rules/almanac { Puzzle }
import ./rules/ledger { Ledger }
import ./rules/plan { Plan }
import ./rules/progress { Progress }
import ./rules/round { Round }
import ./rules/routes { Route }
import ./rules/saves { Outcome, Saves }

// Plans have a text of their own, so that an older page that saves a round doesn't drop them.
const rounds_key = "onion-rounds"
const plans_key = "onion-plans"

// A slot whose save has failed stops hearing other tabs. So each text is read through one slot,
// which never saves, and is written through another.
live rounds_reader = storage.slot(rounds_key, List<Progress>(), on.outside_change: take_in())
live plans_reader = storage.slot(plans_key, List<Route>(), on.outside_change: take_in())
live rounds_writer = storage.slot(rounds_key, List<Progress>(), shows_notice: false)
live plans_writer = storage.slot(plans_key, List<Route>(), shows_notice: false)

var kept = Ledger(stored())

// What's stored, along with whatever this tab couldn't store.
pub live shown = @kept.shown()

fn stored() -> Saves {
  Saves { played: @rounds_reader.value, planned: @plans_reader.found }
}

fn take_in() { @kept.take_in(stored()) }

// A tab that was asleep may not have heard what the others saved.
fn read_again() {
  @rounds_reader.read_again()
  @plans_reader.read_again()
  take_in()
}

pub fn save_move(puzzle: Puzzle, before: Round, round: Round) -> Outcome {
  save(saves => saves.judge_move(puzzle, before, round))
}

pub fn save_stroke(puzzle: Puzzle, before: Plan, plan: Plan) -> Outcome {
  claim never uses Progress.after_move

  save(saves => saves.judge_stroke(puzzle, before, plan))
}

// If the change is taken, this stores it, with any earlier ones that couldn't be stored.
fn save(judge: fn(Saves) -> Outcome) -> Outcome {
  read_again()
  outcome = judge(@shown)
  if outcome is :taken(changed) {
    @kept.note(changed)
    if write(@kept.to_store()) { warn.stop() } else { warn() }
    read_again()
  }

  outcome
}

// A plan goes on from its round, so it isn't written unless that has been.
fn write(saves: Saves) -> Bool {
  if saves.played != @rounds_reader.value {
    @rounds_writer.set(saves.played)
    if @rounds_writer.has_failed { return false }
  }

  if saves.planned is some(routes) and routes != @plans_reader.value {
    @plans_writer.set(routes)
    if @plans_writer.has_failed { return false }
  }

  true
}

// A slot's own notice wouldn't come back once it was dismissed, however many more saves failed.
action warn() {
  restart if running

  warning = "Your changes couldn't be saved on this device."
  _ = await toasts.show_with_button(warning, "Dismiss", kind: :error, duration: 0s)
}
