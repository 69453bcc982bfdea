// The times that the scenes share.
import time
import server/scenarios { wait }

// A scene starts just after 09:00 UTC on this day, and its tabs are in UTC.
pub const tonight = time.parse("2027-03-01T22:00:00Z") else panic("that's a time")

// This is near enough for a scene to wait for with a tab open.
pub const soon = tonight - 12h - 55m

pub const tuesday_night = tonight + 24h

pub fn wait_until(at: Moment) { wait(at - Clock.now()) }
