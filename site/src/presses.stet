// Makes each press of a button a new request.
//
// If a button or a form makes a call itself, the page takes a press after a lost response for
// another try at the earlier one, and gives it that one's result, whatever has changed since. A
// task's call is always new. So have the button `add` its press, and make the call in a task that
// says `restart on @presses.count` and sends `@presses.latest`.
pub data Presses<T> { latest: T? = none, count: Int = 0 }

pub fn Presses.add<T: Owned>(edit self, take press: T) {
  @latest = press
  @count += 1
}
