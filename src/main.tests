// Scenes run the real main on a simulated network, disk and clock.
import time { Date }
import server/scenarios
import ./account { joined }         // so that stet eval has it
import ./shop { open_shop, order }  // so that stet eval has them

// Starts the server and runs a scene.
pub fn play(scene: fn()) {
  settings: [Str] = [
    "ADMIN_EMAIL=admin@example.com",
    "ADMIN_PASSWORD=a-password",
    "SMTP={scenarios.mail_relay_address("smtp")}",
    "MAIL_FROM=app@example.com",
    "SITE_URL=https://app.example",
  ]

  scenarios.run(main, settings: settings, scene)
}

// A scene starts on Monday, 1 March 2027.
pub fn march(day: Int) -> Date { Date.of(2027, 3, day) else panic("March has no day {day}") }
