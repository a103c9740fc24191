import time { Date }
import server/backend { ServerZone }

// Every date in the app is on the shop's calendar, which is the server's.
pub fn in_shop(now: Moment, zone: ServerZone) -> Date { zone.to_local(now).date }
