// What the routes have in common.
import codec
import error
import server/http
import ./letters { Letter }
import ./markup
import ./roles { RoleName }

// A save can't make its own copy longer than this, in bytes. There's no limit on the whole
// circular, since running into one would tell an editor how much is hidden from them.
pub const max_copy_size = 200_000

// For the routes that work through a whole circular. Other people's saves can take a copy well past
// max_copy_size, and it still has to be sent back whole. The slowest save that slow/extremes.py
// finds takes about 5 s, and the slowest decision about 10 s.
pub const whole_circular = http.Options { max_body: 32 << 20, cpu: 30s, memory: 1 << 30 }

pub fn check_growth(size_before: Int, size_after: Int) {
  if size_after > max(size_before, max_copy_size) {
    fail error.new(413, "A copy can't grow past 200,000 bytes.", code: "too_long")
  }
}

pub fn parse_text(source: Str, teams: [RoleName]) -> List<Letter> {
  markup.parse(source, teams) catch malformed {
    fail error.bad_request("On line {malformed.line}, {malformed.message()}.", code: "bad_marks")
  }
}

// The store's own ids begin with a counter, whose gaps would count the edits to hidden passages.
pub fn random_id() -> Text { codec.hex(Random.bytes(16)) }
