// A robot's few flags, such as "loaded", and the ways to test and change them.

// Each flag doubles the situations to explore, and eight keep that quick enough to do on each edit.
pub const max_flags = 8

pub type FlagId = Int where 0 <= it < max_flags

// A set of flags, with a bit for each.
pub type Flags = u8

pub fn only(flag: FlagId) -> Flags { u8(1) << flag }

pub fn is_set(flags: Flags, flag: FlagId) -> Bool { flags & only(flag) != 0 }

// Some flags that are on, and some that are off. A test asks for them, and a move brings them
// about.
pub data Settings { on: Flags = 0, off: Flags = 0 } where on & off == 0

pub fn Settings.is_empty(self) -> Bool {
  claim result == every flag in 0..max_flags { @get(flag) is none }

  @on == 0 and @off == 0
}

// Whether the flag is on or off here, or none if it isn't mentioned.
pub fn Settings.get(self, flag: FlagId) -> Bool? {
  if is_set(@on, flag) { true } else if is_set(@off, flag) { false } else { none }
}

pub fn Settings.put(self, flag: FlagId, setting: Bool?) -> Settings {
  claim result.get(flag) == setting
  claim every other: FlagId { other == flag or result.get(other) == @get(other) }

  bit = only(flag)
  Settings {
    on: if setting == true { @on | bit } else { @on & ~bit },
    off: if setting == false { @off | bit } else { @off & ~bit },
  }
}

pub fn Settings.are_met_by(self, flags: Flags) -> Bool {
  claim result == every flag in 0..max_flags {
    if @get(flag) is some(wanted) { is_set(flags, flag) == wanted }
  }

  flags & @on == @on and flags & @off == 0
}

pub fn Settings.applied_to(self, flags: Flags) -> Flags {
  claim every flag: FlagId {
    is_set(result, flag) == (@get(flag) else is_set(flags, flag))
  }

  (flags | @on) & ~@off
}
