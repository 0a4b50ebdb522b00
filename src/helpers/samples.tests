// Requests, inputs and names that several files' tests use.
import ../access { Role }
import ../call { Call }
import ../name { Name }
import ./calls { span }
import ./service { admin, record_release, send, with_server }

// ## Stored requests

// The two children of r1's root.
pub fn license_call(team: Name) -> Call { span(team, "license", "play1000", 1000, 1050) }
pub fn keys_call(team: Name) -> Call { span(team, "keys", "play1000", 1050, 1090) }

// r1 starts a second after a release. It has player's root of 100 ms and drm's `license_call`.
pub fn with_one_request(scene: fn()) {
  with_server(() => {
    _ = record_release("2027-01-15T08:00:00Z")
    _ = send(admin(), "r1", [span("player", "play", none, 1000, 1100), license_call("drm")])
    scene()
  })
}

// r1 to r10 start a second apart, and last 100, 100, 100, 100, 110, 120, 130, 200, 200 and 1,000
// ms.
pub fn with_ten_requests(scene: fn()) {
  with_server(() => {
    for i, license_ms in [30, 30, 30, 30, 40, 50, 60, 130, 130, 930] {
      start_ms = 1000 * (i + 1)
      root = span("player", "play", none, start_ms, start_ms + 70 + license_ms)
      manifest = span("cdn", "manifest", root.id, start_ms, start_ms + 60)
      license = span("drm", "license", root.id, start_ms + 60, start_ms + 60 + license_ms)
      expect send(admin(), "r{i + 1}", [root, manifest, license]).status() == 200
    }

    scene()
  })
}

// ## Inputs

pub const hour_us = 3_600_000_000

// A time for a release that has room for windows before it, in both of its forms.
pub const release_time: Str = "1970-01-03T00:00:00Z"
pub const release_us = 48 * hour_us

// A well-formed call to each route that needs a token, with the role that it needs.
pub fn sample_calls() -> List<(Role, Str, Str, Str)> {
  upload = `{"calls":[{"id":"a","team":"t","operation":"o","start_us":0,"end_us":1}]}`
  release = `{"name":"first","released_at":"2027-03-01T00:00:00Z"}`
  blank = "    "
  [
    (Role.admin, "POST", "/accounts", `{"name":"me","role":"admin"}`),
    (Role.admin, "POST", "/accounts/1/token", blank),
    (Role.admin, "POST", "/renames", `{"from":"t","to":"u"}`),
    (Role.collector, "POST", "/requests/1/calls", upload),
    (Role.engineer, "GET", "/requests", blank),
    (Role.engineer, "GET", "/requests/1", blank),
    (Role.engineer, "GET", "/teams", blank),
    (Role.engineer, "GET", "/teams/1", blank),
    (Role.engineer, "GET", "/delays?team=t", blank),
    (Role.engineer, "POST", "/releases", release),
    (Role.engineer, "GET", "/releases", blank),
    (Role.engineer, "GET", "/releases/1/teams", blank),
    (Role.engineer, "GET", "/releases/1/teams/1", blank),
    (Role.engineer, "DELETE", "/releases/1", blank),
  ]
}

pub const bad_options = [
  "slowest=0", "slowest=101", "slowest=1.5", "slowest=", "slowest=most", "slowest=5&slowest=6",
  "min_duration_us=-1", "min_duration_us=9007199254740992", "slowest=5&min_duration_us=1",
  "slowest=5&min_duration_us=0",
]

// U+FFFD, which is what a bad byte decodes to.
pub const bad_byte: Name = "\u{fffd}"

// Unicode's line breaks, invisible marks, lookalikes of a dot or a slash, and last characters.
const odd_characters = "\u{2028}\u{2029}\u{200b}\u{202e}\u{feff}\u{2024}\u{ff0e}\u{ff0f}\u{fffc}\u{fffe}\u{ffff}\u{10ffff}"

// Those and every Latin-1 character by itself, and every short name of those that mean something in
// a path.
pub fn odd_names() -> List<Text> {
  pieces: List<Text> = ["", "a", ".", "..", "/", "\\", ";", "%2e", bad_byte]
  joined = pieces.flat_map(a => pieces.flat_map(b => pieces.map(c => "{a}{b}{c}")))
  characters = List.filled_by(256, code => Char(u8(code))) + odd_characters.char_list()
  Set.of(joined + characters.map(each => "{each}")).keys()
}
