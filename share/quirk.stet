// What people write about a quirk. A form shows the message that follows each `where`.

pub type QuirkId = distinct Int

// How people refer to a quirk, here and in their code.
pub fn quirk_number(id: QuirkId) -> Text { "Q-{Int(id)}" }

pub type Title = Text
  where not it.is_blank() and it.char_count() <= 120, "Enter a title of up to 120 characters."

pub type Description = Text where it.char_count() <= 4_000, "Keep this to 4,000 characters."
pub type Ticket = Text where it.char_count() <= 100, "Keep the ticket to 100 characters."

pub table Area | label: Str {
  buffering    | "Buffering"
  video        | "Video"
  audio        | "Audio"
  drm          | "DRM"
  subtitles    | "Subtitles"
  live_streams | "Live"
  ads          | "Ads"
  other        | "Other"
}

// Only ASCII is allowed, so that two names that look the same are the same.
pub type SettingName = Text
  where is_setting_name(it), "Begin with a letter, and use up to 80 letters, digits, dots, _ or -."

pub fn is_setting_name(name: Str) -> Bool {
  1 <= name.size <= 80
    and name[0] is 'a'..='z' | 'A'..='Z'
    and name.bytes.all(byte => byte is 'a'..='z' | 'A'..='Z' | '0'..='9' | '.' | '_' | '-')
}

// Names that have the same key, such as maxBuffer and max_buffer, are taken for one setting.
pub fn spelling_key(name: Str) -> Text { name.lower_ascii().replace("_", "").replace("-", "") }

pub type SettingValue = Text
  where not it.is_blank() and it.char_count() <= 200, "Enter a value of up to 200 characters."

// `row` means nothing to people. It lets a form match up two people's edits to the same list.
pub data Setting { key row: Int, name: SettingName, value: SettingValue }

pub const max_settings = 30

pub data QuirkDetails {
  title: Title,
  area: Area = :buffering,
  description: Description = "",
  ticket: Ticket = "",
  settings: List<Setting>,
}

// Enough of a quirk to name it, link to it, and tell whether it has changed.
pub data QuirkRef { key id: QuirkId, title: Text, is_retired: Bool, revision: Int = 1 }

pub fn QuirkRef.label(self) -> Text { "{quirk_number(@id)} {@title}" }

test "a setting's name is a letter and then plain ASCII" {
  expect is_setting_name(each("a", "abr.max-height_2", "x".repeat(80)))
  expect not is_setting_name(each("", "2x", ".a", "a b", "a ", "bufférGoal", "x".repeat(81)))
}

test "capitals, _ and - don't make a different setting, but a dot does" {
  expect spelling_key(each("maxBuffer", "max_buffer", "MAX-BUFFER")) == "maxbuffer"
  expect spelling_key("max.buffer") != "maxbuffer"
}
