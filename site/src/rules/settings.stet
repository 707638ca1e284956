import json { Json }

pub type AtLeastOne = Int where it >= 1

pub data Settings {
  syllables_between_rests: AtLeastOne = 100,
  rest_seconds: u16 = 20,
  // How many other cues come between a fluff and its retake.
  retake_gap: u8 = 2,
}

pub Settings is Json

pub fn Settings.rest_ms(self) -> Int { Int(@rest_seconds) * 1000 }
