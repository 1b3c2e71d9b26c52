// Reads a time zone, written as an offset or as an abbreviation.

import ./digits { has_pair, pair, read_pair }
import ./problem { DateProblem }

const signs = ascii_set("+-")
const punctuation = ascii_set("()[],")

type Meaning = minutes_east(Int) | several | unknown

// An abbreviation has an offset here only if it has stood for no other since 1970, in the tz
// database or in wide use.
table meaning_of(abbreviation: [u8]) -> Meaning {
  "Z" or "z" or "UT" or "UTC" or "GMT" or "WET" => :minutes_east(0)
  "CET" or "MET" or "WEST"           => :minutes_east(60)
  "CEST" or "MEST" or "EET"          => :minutes_east(120)
  "EEST" or "EAT"                    => :minutes_east(180)
  "PKT"                              => :minutes_east(300)
  "WIB"                              => :minutes_east(420)
  "AWST" or "HKT"                    => :minutes_east(480)
  "JST"                              => :minutes_east(540)
  "AEST"                             => :minutes_east(600)
  "ACDT"                             => :minutes_east(630)
  "AEDT"                             => :minutes_east(660)
  "NZST"                             => :minutes_east(720)
  "NZDT"                             => :minutes_east(780)
  "MDT"                              => :minutes_east(-360)
  "AKDT"                             => :minutes_east(-480)
  "AKST"                             => :minutes_east(-540)
  "HST"                              => :minutes_east(-600)
  // Each is North American, and also Arabian, Australian, Chinese, Malaysian or Philippine.
  "AST" or "ADT" or "EST" or "EDT" or "CST" or "CDT" or "MST" or "PST" or "PDT" => :several
  // Each is used in several countries.
  "AMT" or "BST" or "ECT" or "GST" or "IST" or "SST" or "WST" => :several
  // Each has one meaning in today's tz database, and another in git or PostgreSQL.
  "ACST" or "CAT" or "SAST" or "WAT" => :several
  // Each has stood for two offsets in one country.
  "KST" or "MSK"                     => :several
  else                               => :unknown
}

// Whether an abbreviation that has an offset above also stood for another one before 1970.
pub fn had_other_offset(abbreviation: [u8]) -> Bool {
  abbreviation is "HST" | "NZST" | "WEST" | "WET"
}

// An offset is a sign and then hh, hhmm or hh:mm.
spec fn is_offset(zone: [u8]) -> Bool {
  has_pair(zone, 1)
    and (zone[0] == '+' or zone[0] == '-')
    and (zone.size == 3
      or (zone.size == 5 and has_pair(zone, 3))
      or (zone.size == 6 and zone[3] == ':' and has_pair(zone, 4)))
    and pair(zone, 1) <= 23
    and offset_minutes(zone) <= 59
}

spec fn offset_minutes(zone: [u8]) -> Int {
  if zone.size == 3 { 0 } else { pair(zone, zone.size - 2) }
}

pub spec fn is_zone(zone: [u8]) -> Bool { is_offset(zone) or meaning_of(zone) is :minutes_east(_) }

// These two lists repeat the names in `meaning_of` on purpose, so that a slip there fails a proof.
pub spec fn is_ambiguous(zone: [u8]) -> Bool {
  zone is "ADT" | "AMT" | "AST" | "BST" | "CDT" | "CST" | "ECT" | "EDT" | "EST"
    or zone is "GST" | "IST" | "KST" | "MSK" | "MST" | "PDT" | "PST" | "SST" | "WST"
    or zone is "ACST" | "CAT" | "SAST" | "WAT"
}

// zones.tests checks the offset of each of these, so none can be added without evidence.
const accepted_abbreviations: [Str; 28] = [
  "ACDT", "AEDT", "AEST", "AKDT", "AKST", "AWST", "CEST", "CET", "EAT", "EEST", "EET", "GMT", "HKT",
  "HST", "JST", "MDT", "MEST", "MET", "NZDT", "NZST", "PKT", "UT", "UTC", "WEST", "WET", "WIB", "Z",
  "z",
]

// How many seconds the zone's clocks are ahead of UTC.
pub spec fn seconds_east(zone: [u8]) -> Int {
  if is_offset(zone) {
    (if zone[0] == '+' { 1 } else { -1 }) * (3600 * pair(zone, 1) + 60 * offset_minutes(zone))
  } else if meaning_of(zone) is :minutes_east(minutes) {
    60 * minutes
  } else {
    0
  }
}

// Returns how many seconds the zone's clocks are ahead of UTC.
pub fn read_zone(zone: [u8]) -> Int {
  claim succeeds == is_zone(zone)
  claim if succeeds { result == seconds_east(zone) and -86_400 < result < 86_400 }
  claim if zone.is_empty() { fails DateProblem.missing_zone }
  claim is_ambiguous(zone) == fails DateProblem.ambiguous_zone
  claim succeeds == (is_offset(zone) or any name in accepted_abbreviations { name.bytes == zone })

  if zone.is_empty() { fail DateProblem.missing_zone }
  match meaning_of(zone) {
    :minutes_east(minutes) => 60 * minutes
    :several => fail DateProblem.ambiguous_zone
    :unknown => read_offset(zone) else fail DateProblem.unknown_zone
  }
}

// Returns how many seconds an offset is ahead of UTC.
pub fn read_offset(zone: [u8]) -> Int? {
  hours = try read_pair(zone, 1)
  minutes = match zone.size {
    3 => 0
    5 => try read_pair(zone, 3)
    6 if zone[3] == ':' => try read_pair(zone, 4)
    else => return none
  }

  if hours > 23 or minutes > 59 { return none }
  seconds = 3600 * hours + 60 * minutes
  match zone[0] {
    '+' => seconds
    '-' => -seconds
    else => none
  }
}

// Whether a person would take the word for a zone, as they would +0100, EST, (CET) or UTC+2.
pub fn looks_like_zone(word: [u8]) -> Bool {
  (name, offset) = word.trim_chars(punctuation).cut_in(signs)
  is_named = meaning_of(name) is not :unknown
  digits = offset else return is_named
  (is_named or name.is_empty()) and digits.first() is some(c) and c.is_digit()
}
