// Text that shows nothing is refused wherever people type.
import json
import server/test_db
import /src/main { with_server }
import /src/texts { NewName }
import ./helpers/api { add_account, admin, correct, exclude, hire, register, release, withdraw }
import ./helpers/fixtures { agreeing_pair, new_sample }
import ./helpers/scene { everything_saved }
import ./helpers/writes { Write, prepare }

with main

test "text that shows nothing is no code, analyte, name, note or reason" {
  with_server(() => {
    ann = hire("ann", :analyst)
    (id, released) = (new_sample(ann, "A", agreeing_pair), new_sample(ann, "B", agreeing_pair))
    _ = release(admin(), released)
    saved = everything_saved()

    for blank in [" ", "\u{200e}", "\u{ad}", "\u{3164}", "\u{fe0f}", "\u{1}", " \u{202e}"] {
      replies = [
        release(admin(), id, note: blank),
        register(ann, blank),
        register(ann, "C", analyte: blank),
        add_account(admin(), blank, :analyst),
        exclude(admin(), id, 1, blank),
        correct(admin(), id, blank),
        correct(admin(), id, "C", blank),
        correct(admin(), id, "C", reason: blank),
        withdraw(admin(), released, 1, blank),
      ]
      expect replies.map(reply => reply.status()) == List.filled(9, 400)
    }

    expect everything_saved() == saved
    for at, reason in ["気泡", "bubble\u{200e}"] {
      expect exclude(admin(), id, at + 1, reason).status() == 201
      expect ann.get("/samples/{id}").text_at("runs.{at}.exclusion_reason") == reason
    }
  })
}

// The first and last of each range of white space, controls and default ignorable characters, from
// Unicode's own lists.
const unseen_ranges: List<(u32, u32)> = [
  (0x0, 0x20),
  (0x7f, 0xa0),
  (0xad, 0xad),
  (0x34f, 0x34f),
  (0x61c, 0x61c),
  (0x115f, 0x1160),
  (0x1680, 0x1680),
  (0x17b4, 0x17b5),
  (0x180b, 0x180f),
  (0x2000, 0x200f),
  (0x2028, 0x202f),
  (0x205f, 0x206f),
  (0x3000, 0x3000),
  (0x3164, 0x3164),
  (0xfe00, 0xfe0f),
  (0xfeff, 0xfeff),
  (0xffa0, 0xffa0),
  (0xfff0, 0xfff8),
  (0x1bca0, 0x1bca3),
  (0x1d173, 0x1d17a),
  (0xe0000, 0xe0fff),
]

test "a character is a name by itself exactly when it's in none of those ranges" {
  for point in 0..=0x10ffff {
    char = Char.of(u32(point)) else continue
    expect (NewName.of("{char}") is none)
      == unseen_ranges.any(((first, last)) => first <= point <= last)
  }
}

type Unseen { range: u8, offset: u32 }
type UnseenText = List<Unseen> where 1 <= it.size <= 3

fn Unseen.text(self) -> Text {
  (first, last) = unseen_ranges[Int(@range) % unseen_ranges.size]
  "{Char.of(first + @offset % (last - first + 1)) else panic("no range has a surrogate")}"
}

// Returns the write's body with this in place of each of its texts, one at a time. A role isn't
// free text.
fn bodies_with(write: Write, text: Str) -> List<Text> {
  var bodies = List<Text>()
  sent = json.parse(write.body)
  for member in sent.root().entries() {
    if member.name != "role" and member.value.as_text() is not none {
      bodies.push(write.body.replace(member.value.json(), json.quote(text)))
    }
  }

  bodies
}

test "no write takes text that shows nothing, and other text is kept as it's sent" (
  unseen: UnseenText,
) {
  set_time_limit(5m)
  blank = unseen.map(char => char.text()).join("")
  write = each(Write.all.filter(write => not bodies_with(write, "").is_empty()))
  with_server(() => {
    (sue, path) = prepare(write)
    saved = everything_saved()
    for body in bodies_with(write, blank) { expect sue.post(path, body).status() == 400 }
    expect everything_saved() == saved

    // Postgres can't hold a NUL.
    shown = "{blank}.{blank}".replace("\u{0}", "")
    expect sue.post(path, bodies_with(write, shown)[0]).status() == 201
    expect test_db.rows("""
      select name from account union all select code from sample
      union all select exclusion_reason from run union all select note from release
      union all select withdrawal_reason from release
      """)
      .has([some(shown)])
  })
}
