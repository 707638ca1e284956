import json { Json }

pub type AtLeastOne = Int where it >= 1

// These defaults are what a field that's missing from saved settings means, so they can't change.
pub data Settings {
  syllables_between_rests: AtLeastOne = 100,
  rest_seconds: u16 = 20,
  // How many other cues come between a fluff and its retake.
  retake_gap: u8 = 2,
}

pub Settings is Json

// For a browser that has saved none.
pub const default_settings = Settings { syllables_between_rests: 600, rest_seconds: 30 }

pub fn Settings.rest_ms(self) -> Int { Int(@rest_seconds) * 1000 }
