// Makes each press of a button a new request.
import calls { CallError }

// If a button or a form makes a call itself, the page takes a press after a lost response for
// another try at the earlier one, and gives it that one's result, whatever has changed since. A
// task's call is always new. So have the button call `press`, and make the call in `send`.
//
// `send` is stopped at the next press. If it fails, the page shows that in a notice.
pub helper presses<T: Owned + Copy>(send: later fn(T) fails CallError) {
  var latest: T? = none
  var count = 0

  pub fn press(value: T) {
    @latest = value
    @count += 1
  }

  task send_the_latest {
    restart on @count

    await send(@latest else return)
  }
}
