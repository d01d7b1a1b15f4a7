// How a signal ends an edit without losing the user's changes.
//
// A signal cancels the edit. A canceled edit keeps the changes (see unsaved.stet), says where they
// are, and then ends by that signal. But a print that nobody reads can block for good, so the run
// needs a deadline, and a deadline can pass while the run is suspended. Hence two layers:
//
// - The whole edit runs inside `with_deadline`.
// - The part that holds unsaved changes runs inside `without_deadline`, within that. It lasts from
//   the opening of the editor until the changes are saved or kept, and prints nothing.
import sockets
import tasks

// How long a run that's stuck, as on a print that nobody reads, goes on after a signal.
const grace_period = 10s

// Runs `work`, and cancels it at a signal or a closed pipe. That signal then ends the run, when
// `work` is over or the grace period has passed.
pub fn with_deadline(work: fn() -> u8) -> u8 {
  (code, received) = sockets.until_signal([:hup, :term, :int, :quit], grace_period, work)
  if received is some(signal) { Signals.exit_with_signal(signal) }
  code
}

// Runs `work`, and cancels it at a hangup or a termination signal. That signal then ends the run,
// but its deadline starts only when `work` is over, however long that takes. So `work` mustn't
// print.
pub fn without_deadline<T: Owned>(work: fn() -> T) -> T {
  // This hides the signals from the outer layer, and leaves out any that the run has to ignore.
  :held(level, caught) = Signals.catch([:hup, :term], mutes: true, ms: 0) else return work()
  (outcome, received) = sockets.receive_signals(caught, signals => {
    (finished, first) = tasks.race(work, () => signals.next())
    (finished, first else signals.next(wait: 0s))
  })

  _ = Signals.release(level, failed: false)
  if received is some(signal) { Signals.exit_with_signal(signal) }
  outcome
}
