// The books that several files' scenes start from.
import server/scenarios { TestClient }
import ../share/model { ModelId }
import ../share/quirk { QuirkId }
import ./helpers { add_model, add_quirk, drop_now, invited, joined, line_now, retire_now, rule_now }
import ./main { play_with_files }

// Each `with_` book below that has one of these gives it this number.
pub const tv = ModelId(1)
pub const box = ModelId(2)
pub const stick = ModelId(3)
pub const relic = ModelId(4)

pub const crash = QuirkId(1)
pub const stall = QuirkId(2)
pub const hiss = QuirkId(3)
pub const dropout = QuirkId(4)

// ## An open clash

// Crash and Stall clash over the buffer on the TV and the box. Returns an engineer and a lead.
pub fn with_open_clash() -> (TestClient, TestClient) {
  (ann, (lee, _)) = (joined("ann"), invited("lee", :lead))
  for name in ["TV", "Box", "Stick"] { _ = add_model(ann, name) }
  _ = add_quirk(ann, "Crash", "buffer=10 retry=3", on: [tv, box])
  _ = add_quirk(ann, "Stall", "buffer=45", on: [tv, box, stick])
  (ann, lee)
}

// The buffer on the TV, the box and the stick, where ? is an open clash.
pub fn buffers(member: TestClient) -> Text {
  [tv, box, stick].map(id => line_now(member, id).value else "?").join(" ")
}

// How a card begins that shows that clash.
pub const sides = "buffer 10 Q-1 Crash 45 Q-2 Stall"

// The TV's download, once the lead has ruled 20 for it.
pub const ruled_file = `{"model": "Acme TV", "settings": {"buffer": 20, "retry": 3}, "clashes": {},`
  + `"rulings": {"buffer": {"value": 20, "reason": "Soak test passed", "by": "lee",`
  + `"demands": [{"quirk": "Q-1", "title": "Crash", "value": 10},`
  + `{"quirk": "Q-2", "title": "Stall", "value": 45}]}}}`

// ## A setting to rename

// Crash and Stall clash over maxbuffer, which the retired Hiss has too. Dropout misspells retry.
// Returns an engineer, and the lead who has ruled 20 for the TV's maxbuffer.
pub fn with_ruled_maxbuffer() -> (TestClient, TestClient) {
  (ann, (lee, _)) = (joined("ann"), invited("lee", :lead))
  for name in ["TV", "Box", "Stick", "Relic"] { _ = add_model(ann, name) }
  _ = add_quirk(ann, "Crash", "maxbuffer=10 retry=3", on: [tv, box])
  _ = add_quirk(ann, "Stall", "maxbuffer=45", on: [tv, box])
  _ = add_quirk(ann, "Hiss", "maxbuffer=5", on: [relic])
  _ = add_quirk(ann, "Dropout", "retyr=5", on: [stick])
  drop_now(lee, relic)
  retire_now(lee, hiss)
  rule_now(lee, [tv], "20", setting: "maxbuffer")
  (ann, lee)
}

// ## A quirk that's kept apart

// Lag and Freeze clash on the TV and the box. Flicker goes against both, but is alone on the stick.
// Returns an engineer.
pub fn with_flicker_apart() -> TestClient {
  ann = joined("ann")
  for name in ["TV", "Box", "Stick"] { _ = add_model(ann, name) }
  _ = add_quirk(ann, "Lag", "buffer=45", on: [tv, box])
  _ = add_quirk(ann, "Freeze", "buffer=10 hdr=off", on: [tv, box])
  _ = add_quirk(ann, "Flicker", "buffer=5 hdr=on", on: [stick])
  ann
}

// ## A book that an earlier build saved

// The data folder of a real server, from when it accepted more than it does now. It has:
// - Q-1 Late captions, on Acme TV: text.native = False
// - Q-2 Stall, on Acme Box: rate = 1.0, switching = "reload", version = "1.10" and buffer = 20
// - Q-4 Flicker, on Acme Box: hdr = false, with a zero-width space after it
// - Acme Relic, which was dropped, and then lost Q-3 Hiss when that was deleted
const old_book = embed "old_book/"

pub fn play_on_old_book(scene: fn()) {
  paths = old_book.map(file => Text("data/{file.0}"))
  play_with_files(List.filled_by(paths.size, i => (paths[i][..], old_book[i].1)), scene)
}
