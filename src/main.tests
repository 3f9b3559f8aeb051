// Scenes run the real main on a simulated network, disk and clock.
import server/scenarios
import ./testing/accounts { joined, signed_in }  // so that stet eval has them

// Starts the server and runs a scene.
pub fn play(scene: fn()) { play_in("UTC0", scene) }

pub fn play_in(time_zone: Str, scene: fn()) {
  scenarios.run(main, settings: settings_in(time_zone), scene)
}

pub fn settings_in(time_zone: Str) -> List<Text> {
  [
    "ADMIN_EMAIL=manager@example.com",
    "ADMIN_PASSWORD=a-password",
    "SMTP={scenarios.mail_relay_address("smtp")}",
    "TZ={time_zone}",
    "MAIL_FROM=app@example.com",
    "SITE_URL=https://app.example",
  ]
}
