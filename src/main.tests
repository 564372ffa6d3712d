// Scenes run the real main on a simulated network, disk and clock.
import server/scenarios
import ./helpers { add_model, add_quirk, joined, signed_in }  // so that stet eval has them

// Starts the server on an empty book, and runs a scene. `stet eval` starts its lines with the
// function in this file that takes only a scene, so keep any other such function in fixtures.tests.
pub fn play(scene: fn()) { play_with_files([], scene) }

// Put any settings that the server needs here, as in "LIMIT=5".
pub fn play_with_files(files: [(Str, [u8])], scene: fn()) {
  settings: [Str] = [
    "ADMIN_EMAIL=admin@example.com",
    "ADMIN_PASSWORD=a-password",
    "SMTP={scenarios.mail_relay_address("smtp")}",
    "MAIL_FROM=app@example.com",
    "SITE_URL=https://app.example",
  ]

  scenarios.run(main, settings: settings, files: files, scene)
}
