// A small book to look around in. Its makers and their faults are made up.
import calls
import server/backend { Tx, User }
import ../share/model { Kind, Maker, ModelDetails, ModelId, ModelName, Platform, Year }
import ../share/quirk { Area, QuirkDetails, QuirkId, Setting }
import ./access
import ./meaning
import ./models
import ./quirks { NewQuirk }
import ./state { State }
import ./support

export query is_book_empty(_: User, db: State) -> Bool { is_empty(db) }

fn is_empty(db: State) -> Bool { db.models.size() == 0 and db.quirks.size() == 0 }

export mutation load(user: User, edit db: State, edit tx: Tx) {
  access.check_lead(tx, "load the sample")
  if not is_empty(db) {
    fail calls.invalid("The sample only goes into an empty book.")
  }

  var ids = List<ModelId>()
  for device in Device.all {
    invariant are_newly_numbered(old db, db)

    ids.push(models.add(user, edit db, device.details()))
  }

  for fault in faults() {
    invariant every id: QuirkId { db.quirks.row(id)?.is_retired != true }
    invariant every id: QuirkId {
      if db.quirks.row(id) is some(quirk) {
        meaning.is_clear(quirk.details) and meaning.has_no_former_name(db, quirk.details.settings)
      }
    }

    invariant are_newly_numbered(old db, db)

    model_ids = fault.devices.map(device => ids[Int(device)])
    _ = quirks.add(user, edit db, edit tx, NewQuirk { details: fault.details, model_ids })
  }

  for device in [Device.vista_2015, Device.dongle] {
    invariant are_newly_numbered(old db, db)

    support.set_supported(edit db, ids[Int(device)], false)
  }
}

// What the rule about numbers needs to know of the loops above, which begin with no rows.
spec fn are_newly_numbered(was: State, now: State) -> Bool {
  now.last_model_id >= was.last_model_id
    and now.last_quirk_id >= was.last_quirk_id
    and every id: ModelId {
      if now.models.row(id) is some(model) {
        model.id == id and was.last_model_id < Int(id) <= now.last_model_id
      }
    }
    and every id: QuirkId {
      if now.quirks.row(id) is some(quirk) {
        quirk.id == id and was.last_quirk_id < Int(id) <= now.last_quirk_id
      }
    }
}

table Device | maker: Maker | model_name: ModelName | kind: Kind   | platform: Platform | year: Year {
  vista_2015 | "Halcyon"    | "Vista H5"            | :television  | "HalOS 2.3"        | 2015
  vista_2017 | "Halcyon"    | "Vista M7"            | :television  | "HalOS 3.0"        | 2017
  vista_2021 | "Halcyon"    | "Vista Q9"            | :television  | "HalOS 6.0"        | 2021
  oled_2018  | "Norvik"     | "OLED B8"             | :television  | "NorTV 4"          | 2018
  oled_2023  | "Norvik"     | "OLED C3"             | :television  | "NorTV 23"         | 2023
  budget     | "Kestrel"    | "43K100"              | :television  | "Android TV 9"     | 2019
  dongle     | "Pico"       | "Dongle"              | :player      | "PicoOS 7"         | 2014
  stick      | "Pico"       | "Stick 4K"            | :player      | "PicoOS 12"        | 2020
  cable_box  | "Meridian"   | "XB-2"                | :set_top_box | "RDK 2018"         | 2018
  console    | "Arcadia"    | "One S"               | :console     | "Arcadia OS"       | 2016
}

fn Device.details(self) -> ModelDetails {
  ModelDetails { maker: @maker, name: @model_name, kind: @kind, platform: @platform, year: @year }
}

data Fault { details: QuirkDetails, devices: List<Device> }

fn fault(
  area: Area,
  title: Str,
  description: Str,
  workaround: [(Str, Str)],
  devices: List<Device>,
) -> Fault {
  settings = List.filled_by(workaround.size, row => Setting {
    row,
    name: workaround[row].0,
    value: workaround[row].1,
  })

  Fault { details: QuirkDetails { title, area, description, settings }, devices }
}

fn faults() -> List<Fault> {
  [
    fault(
      :buffering,
      "App is killed when the buffer grows",
      "The system ends the app with no error once about 40 MB of video is buffered. It's easiest to see by pausing a 4K film for a minute.",
      [("streaming.bufferingGoal", "10"), ("streaming.bufferBehind", "5")],
      [:vista_2015, :vista_2017, :budget, :cable_box],
    ),
    fault(
      :buffering,
      "Wi-Fi sleeps between segments",
      "The radio dozes after two idle seconds and takes up to eight to wake, so a short buffer runs dry.",
      [("streaming.bufferingGoal", "45"), ("streaming.rebufferingGoal", "8")],
      [:budget, :stick],
    ),
    fault(
      :video,
      "Green frames when the resolution changes",
      "The decoder shows a few green frames at each switch between renditions, unless it's reset first.",
      [("mediaSource.codecSwitching", "reload"), ("abr.switchInterval", "20")],
      [:vista_2017, :oled_2018],
    ),
    fault(
      :video,
      "Drops frames above 30 fps",
      "It reports that it can play 1080p60, and then drops about a third of the frames.",
      [("restrictions.maxFrameRate", "30")],
      [:dongle, :cable_box],
    ),
    fault(
      :audio,
      "Silence after switching to surround sound",
      "Going from AAC to E-AC-3 in the middle of a show leaves the audio silent until the next seek.",
      [("audio.preferredChannels", "2"), ("mediaSource.codecSwitching", "reload")],
      [:oled_2018, :console],
    ),
    fault(
      :drm,
      "Black screen between clear and encrypted video",
      "The pipeline can't go from a clear pre-roll to encrypted content, unless it was told to expect encryption from the start.",
      [("drm.fakeInitSegment", "true")],
      [:vista_2015, :vista_2017, :console],
    ),
    fault(
      :drm,
      "License renewal freezes the picture",
      "A renewal blocks the decoder for about four seconds.",
      [("drm.renewLicense", "false"), ("drm.retryAttempts", "5")],
      [:vista_2017],
    ),
    fault(
      :live_streams,
      "Falls behind the live edge",
      "Playing faster to catch up makes the audio crackle, and the delay then grows all evening.",
      [("live.catchUpRate", "1"), ("live.targetLatency", "18")],
      [:cable_box, :budget, :oled_2018],
    ),
    fault(
      :ads,
      "Stalls at the start of an ad break",
      "Reloading the source at a break loses the playhead, and the spinner never goes.",
      [("mediaSource.codecSwitching", "smooth"), ("streaming.gapJumpLimit", "0.5")],
      [:console, :stick],
    ),
    fault(
      :subtitles,
      "Built-in captions run late",
      "The set's own renderer draws each cue about a second late, so the player has to draw them.",
      [("text.useNativeRenderer", "false")],
      [:vista_2017, :vista_2021, :budget],
    ),
    fault(
      :other,
      "Can't reach servers that only speak TLS 1.3",
      "Requests to the main CDN fail before the handshake ends.",
      [("network.cdn", "legacy")],
      [:vista_2015, :dongle],
    ),
  ]
}
