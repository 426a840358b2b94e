// What the three input files share.
import json { Json }

pub type Name = Text where not it.is_blank(), "can't be blank"

// The input is refused. The message says where the mistake is.
pub data Invalid { message: Text }

pub Invalid is Shown {
  fn text(self) -> Text { @message }
}

// An unknown field is refused, since skipping a misspelled rule could allow a building wrongly.
pub fn decode<T: Json + Owned>(source: [u8]) -> T fails Invalid {
  json.decode_strict<T>(source) catch e {
    place = if e.path.is_empty() { "" } else { "{e.path}: " }
    fail Invalid { message: "{place}{e.reason}" }
  }
}

pub fn refuse_repeats(kind: Str, names: [Text]) fails Invalid {
  var seen = Set<Text>()
  for name in names {
    if seen.has(name) {
      fail Invalid { message: "the {kind} \"{name}\" is listed twice" }
    }

    seen.add(name)
  }
}
