// Scenes run the real main on a simulated network, disk and clock.
import server/scenarios
import ./account { joined, signed_in }  // `joined` is here so that stet eval has it.
import ./fixtures { add_promotion, day, report }
import ./reports

// Starts the server and runs a scene. Put any settings that the server needs here, as in "LIMIT=5".
pub fn play(scene: fn()) {
  scenarios.run(main, settings: test_settings().map(it => it[..]), scene)
}

pub fn test_settings() -> List<Text> {
  [
    "ADMIN_EMAIL=admin@example.com",
    "ADMIN_PASSWORD=a-password",
    "SMTP={scenarios.mail_relay_address("smtp")}",
    "MAIL_FROM=app@example.com",
    "SITE_URL=https://app.example",
  ]
}

pub fn serve() -> u8 { main() }

// A scene starts at 09:00 UTC on March 1, when it's still February in Hawaii.
test "today is the shop's date, and not the one in UTC" with scenarios {
  settings: [Str] = ["ADMIN_EMAIL=admin@example.com", "ADMIN_PASSWORD=a-password", "TZ=HST10"]
  scenarios.run(main, settings: settings, () => {
    admin = signed_in("admin")
    add_promotion(admin, "SAVE20")
    expect admin.send(Server.reports.latest_date()) == day("2027-02-28")
    expect report(admin, 45, on: "2027-03-01") fails e and e.message == "That date hasn't come yet."
  })
}
