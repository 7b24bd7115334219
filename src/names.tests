// Which names count as the same, by the owner's rule and not by the server's keys.
import tasks
import server/scenarios { Reply }
import ./farm { owner, post_field, post_ingredient, with_server }

fn is_ignored(code: Int) -> Bool {
  match code {
    // These are Unicode's White_Space.
    0x9..=0xd | 0x20 | 0x85 | 0xa0 | 0x1680 | 0x2000..=0x200a => true
    0x2028 | 0x2029 | 0x202f | 0x205f | 0x3000 => true

    0xad | 0x200b..=0x200d | 0x2060 | 0xfeff => true
    else => false
  }
}

test "the spaces and the invisible characters are ignored, and no others" {
  set_time_limit(120s)
  for code in 0..=0x10ffff {
    c = Char.of(u32(code)) else continue
    expect (bare_key_of("a{c}b") == bare_key_of("ab")) == is_ignored(code)
  }
}

// Two names are the same if their pieces read the same.
table Piece   | typed: Str | reads: Str {
  small       | "e"        | "e"
  capital     | "E"        | "e"
  accent      | "\u{301}"  | "'"
  accented    | "\u{c9}"   | "e'"
  hyphen      | "-"        | "-"
  space       | " "        | ""
  no_break    | "\u{a0}"   | ""
  wide_space  | "\u{3000}" | ""
  soft_hyphen | "\u{ad}"   | ""
  zero_width  | "\u{200b}" | ""
  order_mark  | "\u{feff}" | ""
}

type Pieces = List<Piece> where it.size <= 4
type Kind = fields | ingredients
type Tries = List<(Kind, Pieces)> where it.size <= 20

fn post(kind: Kind, name: Str) -> Reply {
  if kind is :fields { post_field(owner(), name) } else { post_ingredient(name, "1") }
}

test "a name is added just when it's not blank and none of its kind reads the same" (tries: Tries)
    with scenarios {
  set_time_limit(120s)
  with_server(() => {
    var added = Map<(Text, Text), Reply>()
    for (kind, pieces) in tries {
      typed = pieces.map(piece => piece.typed).join("")
      reads = pieces.map(piece => piece.reads).join("")
      reply = post(kind, typed)
      if reads == "" {
        expect reply.status() == 400
      } else if added.get((kind.name, reads)) is some(first) {
        expect reply.status() == 409 and reply.text_at("error") == "name_taken"
        expect reply.text_at("existing.name") == first.text_at("name")
        if kind is :fields { expect reply.text_at("existing.id") == first.text_at("id") }
      } else {
        expect reply.status() == 201 and reply.text_at("name") == typed
        added[(kind.name, reads)] = reply
      }
    }

    for kind in Kind.all {
      expect owner().get("/{kind.name}").int_at("items.size")
        == added.count((key, _) => key.0 == kind.name)
    }
  })
}

test "of twins that are sent at once, one is added and the others are led to it" with scenarios {
  kind = each(Kind.all)
  with_server(() => {
    twins = ["Red Hill", "Red  Hill", "redhill"]
    replies = simulate(only: [], () => tasks.map(twins, name => post(kind, name)))
    expect replies.map(reply => reply.status()).sorted() == [201, 409, 409]

    name = owner().get("/{kind.name}").text_at("items.0.name")
    expect replies.all(reply => reply.status() == 201 or reply.text_at("existing.name") == name)
  })
}
