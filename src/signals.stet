// Holds off the signals that ask a program to stop, so that its results can be saved first.
//
// `sockets.until_signal` can't do that. A save begins before a session and ends after it, and a
// signal has to cancel the session but not the save.
import tasks
import unix { SignalKind }

const stop_signals: List<SignalKind> = [:int, :term, :hup, :quit, :xcpu]

pub type Catcher { level: Int? }  // none while signals have their usual effect

pub fn Catcher.new() -> Catcher { Catcher { level: none } }

// From now until `release`, only a second Ctrl-C ends the program.
pub fn Catcher.begin(edit self) {
  if Signals.catch(stop_signals, false, forever.ms()) is :held(level, _) { @level = level }
}

// Runs `work`, and cancels it if it goes on for `grace` after a signal, even one that came earlier.
pub fn Catcher.interruptible<R>(self, grace: Duration, work: fn() -> R) -> R {
  level = @level else return work()
  tasks.cancel_when(work, () => {
    while Signals.received(level, forever.ms()) is :quiet {}
    _ = tasks.sleep(grace)
  })
}

// Returns the signal that came meanwhile, if any did.
pub fn Catcher.release(self) -> SignalKind? { Signals.release(try @level, false) }
