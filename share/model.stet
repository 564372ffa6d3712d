// What people write about a device model. A form shows the message that follows each `where`.

pub type ModelId = distinct Int

pub type Maker = Text
  where not it.is_blank() and it.char_count() <= 40, "Enter a maker of up to 40 characters."

pub type ModelName = Text
  where not it.is_blank() and it.char_count() <= 60, "Enter a name of up to 60 characters."

pub type Platform = Text where it.char_count() <= 40, "Keep the platform to 40 characters."
pub type Year = Int where 1990 <= it <= 2100, "Enter a year such as 2019."

pub table Kind | label: Str {
  television   | "Television"
  player       | "Streaming player"
  set_top_box  | "Set-top box"
  console      | "Game console"
}

pub data ModelDetails {
  maker: Maker,
  name: ModelName,
  kind: Kind = :television,
  platform: Platform = "",
  year: Year? = none,
}

pub fn ModelDetails.full_name(self) -> Text { "{@maker} {@name}" }

// As in "Television · Tizen 4.0 · 2018".
pub fn ModelDetails.summary(self) -> Text {
  var text = Text(@kind.label)
  if not @platform.is_empty() { text.add(" · {@platform}") }
  if @year is some(year) { text.add(" · {year}") }
  text
}

// Enough of a model to name it, link to it, and tell whether it has changed.
pub data ModelRef { key id: ModelId, name: Text, is_supported: Bool, revision: Int = 1 }
