// Holds off Ctrl-C and a closed terminal until what the operator typed is safe.
import sockets
import tasks
import unix

pub data Interrupted { signal: unix.SignalKind }

// What work can fail with when it finds that it has been canceled.
pub data Canceled {}

// Cancels the work at a request to stop, and fails with Interrupted once it has ended. Unlike with
// sockets.until_signal, neither a second Ctrl-C nor a slow disk cuts its cleanup short.
pub fn cancel_at_signal<R: Owned, E>(work: fn() -> R fails E | Canceled) -> R {
  sockets.receive_signals([:int, :hup, :term, :quit], signals => {
    var failure: E? = none
    (result, received) = tasks.race(
      () => (some(work()) catch Canceled(_) { none }) catch e {
        failure = e
        none
      },
      () => signals.next(),
    )
    if (received else signals.next(wait: 0s)) is some(signal) { fail Interrupted { signal } }
    result else fail (failure else panic("only a signal cancels the work"))
  })
}
