// Scenes run the real main on a simulated network, disk and clock.
import server/scenarios
import ./helpers { add_model, add_quirk, joined, signed_in }  // so that stet eval has them

// Starts the server and runs a scene. Put any settings that the server needs here, as in "LIMIT=5".
pub fn play(files: [(Str, [u8])] = [], scene: fn()) {
  settings: [Str] = [
    "ADMIN_EMAIL=admin@example.com",
    "ADMIN_PASSWORD=a-password",
    "SMTP={scenarios.mail_relay_address("smtp")}",
    "MAIL_FROM=app@example.com",
    "SITE_URL=https://app.example",
  ]

  scenarios.run(main, settings: settings, files: files, scene)
}

// The data folder of a real server, from when it accepted more than it does now. It has:
// - Q-1 Late captions, on Acme TV: text.native = False
// - Q-2 Stall, on Acme Box: rate = 1.0, switching = "reload", version = "1.10" and buffer = 20
// - Q-4 Flicker, on Acme Box: hdr = false, with a zero-width space after it
// - Acme Relic, which was dropped, and then lost Q-3 Hiss when that was deleted
const old_book = embed "old_book/"

pub fn play_on_old_book(scene: fn()) {
  paths = old_book.map(file => Text("data/{file.0}"))
  play(files: List.filled_by(paths.size, i => (paths[i][..], old_book[i].1)), scene)
}
