import sim
import sockets { FakeSignals }

with Signals = FakeSignals.new()

test "work is canceled when its grace is over, whether the signal came before it or during it" {
  sim.set_max_delay(0ms)
  var catcher = Catcher.new()
  catcher.begin()
  (signal_at, lasts) = each((1s, 5m), (1h + 1s, 5m + 1s))
  Signals.after(signal_at, :term)
  expect tasks.sleep(1h) is :woke

  start = Clock.monotonic()
  expect catcher.interruptible(5m, () => tasks.sleep(24h)) is :canceled
  expect Clock.monotonic() - start == lasts
  expect tasks.sleep(1h) is :woke
  expect catcher.release() == :term
}
