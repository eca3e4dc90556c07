// The ways to write the parts of a divided word as one.
import ./characters
import ./line_ends
import ./spelling

// What becomes of the hyphen between two parts of a word. German used to divide ck as k-k, so
// `as_ck` removes the hyphen and turns the k before it back into a c.
pub type Joint = removed | kept | as_ck

// A way to join a word's parts, and the spelling that comes of it.
pub data Choice { joints: List<Joint>, word: Text }

// Writes the parts as one word. There's a joint after each but the last.
pub fn spell(parts: [Text], joints: [Joint]) -> Text {
  claim result == joined(parts, joints)

  var word = ""
  for at, joint in joints {
    invariant word == range_list(0, at).flat_map(done => written(parts[done], joints[done]))

    match joint {
      :kept => word.add(parts[at])
      :removed => word.add(stem(parts[at]))
      :as_ck => word.add(with_final_c(stem(parts[at])))
    }
  }

  word + parts[joints.size]
}

fn stem(part: Str) -> Str {
  line_ends.before_hyphen(part) else panic("a divided part has a hyphen")
}

// Soft hyphens may follow the k, and they stay.
fn with_final_c(letters: Str) -> Text {
  at = letters.bytes.find_last_where(byte => byte is 'k' | 'K') else return letters
  letters[..at] + (if letters[at] == 'k' { "c" } else { "C" }) + letters[at + 1..]
}

// Joins the parts as `form` does, which is a key with the same outline.
pub fn joints_like(form: Str, parts: [Text]) -> List<Joint> {
  claim fits(result, parts)

  spelled = spelling.unhyphenated(form)
  hyphens = Set.of(ends_of(form.split('-').map(part => copy part)))
  ends = ends_of(parts)
  List.filled_by(parts.size - 1, at => {
    if hyphens.has(ends[at]) {
      Joint.kept
    } else if divides_ck(parts[at], parts[at + 1]) and spelled.get(ends[at] - 1) == 'c' {
      Joint.as_ck
    } else {
      Joint.removed
    }
  })
}

fn divides_ck(part: Str, next: Str) -> Bool {
  before = characters.without_soft_hyphens(stem(part))
  after = characters.without_soft_hyphens(next)
  (before.ends_with("k") and after.starts_with("k"))
    or (before.ends_with("K") and after.starts_with("K"))
}

// Where each part ends, in the unhyphenated spelling of them all.
fn ends_of(parts: [Text]) -> List<Int> {
  claim result.size == parts.size

  var ends = List<Int>()
  for part in parts {
    ends.push((ends.last() else 0) + spelling.unhyphenated(part).size)
  }

  ends
}

// The rest of this file defines the terms that the claims use.

pub spec fn joined(parts: [Text], joints: [Joint]) -> [u8] {
  if parts.size <= joints.size { return [] }
  range_list(0, joints.size).flat_map(at => written(parts[at], joints[at])) + parts[joints.size]
}

// Nothing is left out of a part but its final hyphen, and nothing is changed but the k before that.
spec fn written(part: [u8], joint: Joint) -> [u8] {
  letters = part[..part.size - line_ends.hyphen_size(part)]
  match joint {
    :kept => part
    :removed => letters
    :as_ck => {
      at = letters.find_last_where(byte => byte is 'k' | 'K') else return letters
      letters[..at] + (if letters[at] == 'k' { "c" } else { "C" }) + letters[at + 1..]
    }
  }
}

pub spec fn fits(joints: [Joint], parts: [Text]) -> Bool {
  joints.size + 1 == parts.size and every at, joint in joints {
    joint is not :as_ck
      or meet_at("k", parts[at], parts[at + 1])
      or meet_at("K", parts[at], parts[at + 1])
  }
}

// The letter is on both sides of the hyphen between two parts.
spec fn meet_at(letter: Str, part: Str, next: Str) -> Bool {
  line_ends.before_hyphen(part) is some(letters)
    and characters.without_soft_hyphens(letters).ends_with(letter)
    and characters.without_soft_hyphens(next).starts_with(letter)
}
