// Generates settings and messages that are likely to find a mistake.

import sim
import smsplan { Capacity, Part, Settings }
import unicode
import ../demo/carrier

// Some messages, with settings and approvals that suit them.
pub data Batch { settings: Settings, approved: Map<Text, Text>, texts: List<Text> }

// The tests that compare a wording or a load with the plain version try each of these.
pub type Kind = unusual_text | everyday_notices | close_wordings | nearly_blank

// The first two kinds' messages can be long, so the caller says how many it wants. The others are
// short, and come ten at a time.
pub fn any_batch(kind: Kind, long_messages: Size) -> Batch {
  match kind {
    :unusual_text => {
      texts = List.filled_by(long_messages, _ => any_message())
      Batch { settings: any_settings(), approved: any_approvals(texts.join("\u{0}")), texts }
    }
    :everyday_notices => {
      texts = List.filled_by(long_messages, _ => any_notice())
      Batch { settings: any_settings(), approved: any_notice_approvals(), texts }
    }
    :close_wordings => any_close_batch()
    :nearly_blank => any_nearly_blank_batch()
  }
}

// Code points of every size, including those that join their neighbors: a macron, an acute, a
// joiner, a skin tone, half a flag, Hangul letters, an Arabic prefix and an Indic conjunct.
const unusual =
  "āŌʻ‘’`\u{0}\u{7f}é£Δ€[~\r\n\u{304}\u{301}\u{200d}😀🏽🇹\u{1100}\u{1161}\u{600}क\u{94d}©"

fn any_of(code_points: Str) -> Text { "{sim.one_of(code_points.char_list())}" }

fn some_of(code_points: Str) -> Text {
  Text.from_chars(code_points.char_list().filter(_ => Sim.below(2) == 0))
}

fn any_capacity() -> Capacity { capacity_up_to(sim.one_of([8, 70, 200])) }

fn capacity_up_to(most: Int) -> Capacity {
  multipart = 1 + Sim.below(most)
  Capacity { single: multipart + Sim.below(8), multipart }
}

pub fn any_settings() -> Settings {
  if Sim.below(3) == 0 { return carrier.gsm() }

  Settings {
    alphabet: "aeT " + if Sim.below(2) == 0 { copy unusual } else { some_of(unusual) },
    double_cost: some_of(unusual + "T"),
    narrow: any_capacity(),
    wide: any_capacity(),
  }
}

// Segments so small that nearly every cut matters. A wide one has a unit less than a narrow one.
pub fn tiny_settings(units: Int, double_cost: Str) -> Settings {
  Settings {
    alphabet: "a\r\n",
    double_cost,
    narrow: Capacity { single: units, multipart: units },
    wide: Capacity { single: units - 1, multipart: units - 1 },
  }
}

// Every way to put `count` pieces in a row.
pub fn every_message(pieces: [Text], count: Size) -> List<Text> {
  var texts: List<Text> = [""]
  for _ in 0..count {
    texts = texts.flat_map(text => pieces.map(piece => text + piece))
  }

  texts
}

// Each message has its own few unusual code points, so that they meet and repeat, and so that many
// messages stay narrow.
pub fn any_message() -> Text {
  palette = List.filled_by(1 + Sim.below(4), _ => any_of(unusual))
  rarity = sim.one_of([1, 2, 8, 100])
  var text = ""
  for _ in 0..Sim.below(sim.one_of([10, 80, 400])) {
    text.add(if Sim.below(rarity) == 0 { sim.one_of(palette) } else { any_of("aeT ") })
  }

  text
}

// Words of any length, with unusual code points in them and beside the gaps between them.
pub fn any_words() -> Text {
  palette = List.filled_by(1 + Sim.below(3), _ => any_of(unusual))
  rarity = sim.one_of([2, 8, 1000])
  longest = sim.one_of([3, 12, 40, 200])
  size = Sim.below(sim.one_of([40, 200, 800]))
  var text = ""
  while text.size < size {
    for _ in 0..Sim.below(longest) {
      text.add(if Sim.below(rarity) == 0 { sim.one_of(palette) } else { any_of("aeT") })
    }

    text.add(sim.one_of([" ", " ", " ", "\n", "\r\n"]))
  }

  text
}

// Messages of a few words to a segment, with settings that leave them little room to spare. Some
// words have a space or a line feed inside one of their characters.
pub fn any_tight_messages() -> (Settings, List<Text>) {
  room = 4 + Sim.below(sim.one_of([12, 150]))
  capacity = Capacity { single: room, multipart: room }
  pieces: List<Text> = ["a", "é", "~", "€", "ā", "😀", "🇹", "\u{304}", "\u{600}", "\r"]
  texts = List.filled_by(5, _ => {
    palette = ["a", "a", sim.one_of(pieces), sim.one_of(pieces)]
    List
      .filled_by(room * (2 + Sim.below(4)) - Sim.below(room / 2), _ => {
        if Sim.below(room) < 2 { any_of("  \n") } else { sim.one_of(palette) }
      })
      .join("")
  })

  (Settings { ..carrier.gsm(), narrow: capacity, wide: capacity }, texts)
}

// Approves a replacement for some or all of the characters in `text`.
pub fn any_approvals(text: Str) -> Map<Text, Text> {
  rarity = sim.one_of([1, 2])
  var approved = Map<Text, Text>()
  for character in Set.of(unicode.graphemes(text).map(each => copy each)) {
    if Sim.below(rarity) == 0 and character != "a" {
      approved[character] = sim.one_of(["", "a", "e", "aa", any_of(unusual)])
    }
  }

  approved
}

// The characters of everyday notices, which the package has a quick way to deal with. The arrow and
// the minus sign differ only in their middle byte, so they want the same slot.
const everyday: List<Text> = [
  "ā",
  "ō",
  "Ū",
  "ʻ",
  "’",
  "…",
  "→",
  "−",
  "a\u{304}",
  "T\u{301}",
  "é",
  "Δ",
  "€",
  "[",
  "😀",
  "\r\n",
  "\r",
  "\n",
]

// Like `any_message`, but seldom with anything that joins its neighbor unexpectedly.
fn any_notice() -> Text {
  palette = List.filled_by(1 + Sim.below(6), _ => {
    if Sim.below(20) == 0 { any_of(unusual) } else { sim.one_of(everyday) }
  })

  rarity = sim.one_of([1, 3, 10, 100])
  var text = ""
  for _ in 0..Sim.below(sim.one_of([80, 200, 800])) {
    text.add(if Sim.below(rarity) == 0 { sim.one_of(palette) } else { any_of("aeT ") })
  }

  text
}

// Approves a short replacement for most of the everyday characters that aren't ASCII.
fn any_notice_approvals() -> Map<Text, Text> {
  var approved = Map<Text, Text>()
  for character in everyday {
    is_usual = character.size <= 3 and not "éΔ€[\r\n".contains(character)
    if Sim.below(20) < (if is_usual { 17 } else { 1 }) {
      approved[character] =
        sim.one_of(["", "a", "e", "T", "aa", "ae", "e ", "\n", "\r", "aea", "é", "Δa", "€"])
    }
  }

  approved
}

// Up to 90 letters, symbols and marked letters, so that many want the same slot and some find none.
// Each has a digit or two to replace it.
pub fn any_crowded_approvals() -> Map<Text, Text> {
  var approved = Map<Text, Text>()
  for i in 0..1 + Sim.below(90) {
    (base, first, count) =
      sim.one_of([("", 0x100, 0x200), ("", 0x2100, 0x200), ("a", 0x300, 0x40), ("!", 0x300, 0x40)])
    last = Char.of(u32(first + Sim.below(count))) else panic("it's below the surrogates")
    approved["{base}{last}"] = "{i}"
  }

  approved
}

// Narrow and wide characters of each length, and some that join once what's between them is gone.
const contested: List<Text> = [
  "a",
  "é",
  "€",
  "[",
  "\r\n",
  "ʻ",
  "ā",
  "…",
  "a\u{304}",
  "😀",
  "\u{200b}",
  "\u{304}",
]

// Short messages in small segments, so that the wordings often tie, and each one often wins.
pub fn any_close_batch() -> Batch {
  settings = Settings {
    alphabet: "aé\r\n" + sim.one_of(["", "", "\u{304}"]),
    double_cost: "€[",
    narrow: capacity_up_to(12),
    wide: capacity_up_to(12),
  }

  var approved = Map<Text, Text>()
  for character in contested {
    if Sim.below(6) < (if character == "a" { 1 } else { 5 }) {
      approved[character] = sim.one_of(["", "a", "aa", "aaa", sim.one_of(contested)])
    }
  }

  texts = List.filled_by(10, _ => {
    palette = List.filled_by(1 + Sim.below(4), _ => sim.one_of(contested)) + ["a"]
    List.filled_by(Sim.below(30), _ => sim.one_of(palette)).join("")
  })

  Batch { settings, approved, texts }
}

// Messages that are blank or nearly so, as they're written or once they're reworded. A tab, a
// no-break space and a space with a mark only look blank.
fn any_nearly_blank_batch() -> Batch {
  settings = Settings {
    alphabet: "aé \t\r\n",
    double_cost: "~",
    narrow: capacity_up_to(40),
    wide: capacity_up_to(20),
  }

  // The first list's replacements can be made in place.
  usual: List<Text> = ["ʻ", "…", "\u{a0}", "a\u{304}", " \u{304}"]
  characters = usual + ["😀", "~", "a", "é", "\t", " ", "\r", "\n", "\r\n"]
  var approved = Map<Text, Text>()
  for character in characters {
    if Sim.below(6) < (if usual.has(character) { 5 } else { 2 }) {
      approved[character] = sim.one_of(["", "", " ", " \n", "\r", sim.one_of([" a", "\t", "é"])])
    }
  }

  texts = List.filled_by(10, _ => {
    palette = List.filled_by(1 + Sim.below(3), _ => sim.one_of(characters)) + [" "]
    var pieces = List.filled_by(Sim.below(sim.one_of([20, 100])), _ => sim.one_of(palette))
    if Sim.below(2) == 0 {
      pieces.insert(Sim.below(pieces.size + 1), sim.one_of(characters))
    }

    pieces.join("")
  })

  Batch { settings, approved, texts }
}

// A few parts in any order. They're often short or empty, and half the time they're cut anywhere,
// even inside a code point.
pub fn any_parts(text: Str) -> List<Part> {
  var edges = List.filled_by(text.size + 1, at => at)
  if Sim.below(2) == 0 {
    edges = [0]
    for character in unicode.graphemes(text) { edges.push(edges[edges.size - 1] + character.size) }
  }

  List.filled_by(Sim.below(4), _ => {
    first = Sim.below(edges.size)
    last = min(first + Sim.below(sim.one_of([2, 8, 200])), edges.size - 1)
    Part { start: edges[first], end: edges[last] }
  })
}
