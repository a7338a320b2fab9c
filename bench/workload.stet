// The bulk send that the benchmarks time, and its approvals. Its notices come from a dozen
// templates in mixed order, and three in four are Tongan.

import random
import smsplan { Part }
import unicode

const tongan_names: List<Text> = [
  "Sione", "Mele", "Tēvita", "ʻAna", "Sālote", "Viliami", "Lōpeti", "ʻOfa", "Siosaia", "Lūseane",
]

const english_names: List<Text> = [
  "John", "Mary", "David", "Ana", "Charlotte", "William", "Robert", "Grace", "Joshua", "Lucy",
]

const tongan_villages: List<Text> = [
  "Nukuʻalofa", "Neiafu", "Pangai", "Muʻa", "Vainī", "Haʻateiho", "ʻOhonua", "Kolovai", "Pea",
]

const english_villages: List<Text> = ["Neiafu", "Pangai", "Kolovai", "Pea", "Houma", "Hihifo"]

// The glottal stop, the curly quotes, and each long vowel but ū, however it's typed.
pub fn approvals() -> List<(Text, Text)> {
  var pairs: List<(Text, Text)> = [("ʻ", "'"), ("‘", "'"), ("’", "'"), ("“", "\""), ("”", "\"")]
  for vowel in "aeioAEIO".chars {
    combining = "{vowel}\u{304}"
    doubled = "{vowel}{vowel.lower_ascii()}"
    pairs.extend([(unicode.nfc(combining), doubled), (combining, doubled)])
  }

  pairs
}

// The same seed gives the same notices.
pub fn notices(count: Size, seed: Int) -> List<Text> {
  var rng = random.new(seed)
  List.filled_by(count, _ => if rng.below(4) == 0 { english(edit rng) } else { tongan(edit rng) })
}

// Where one of those notices has its subscriber's name, however it was typed.
pub fn name_in(notice: Str) -> Part {
  for name in tongan_names + english_names {
    spellings: List<Text> = [
      name,
      unicode.nfd(name),
      name.replace("ʻ", "‘"),
      name.replace("ʻ", "’"),
    ]
    for spelling in spellings {
      if notice.find_bytes(spelling) is some(start) {
        return Part { start, end: start + spelling.size }
      }
    }
  }

  panic("every notice has a name")
}

// One in ten is typed with combining macrons, and one in ten with curly quotes for the glottal
// stop.
fn tongan(edit rng: random.Rng) -> Text {
  name = any_of(tongan_names, edit rng)
  village = any_of(tongan_villages, edit rng)
  amount = any_amount(edit rng)
  text = match rng.below(8) {
    0 => "Mālō {name}, ko hoʻo palanisi ko e {amount}."
    1 =>
      "Mālō e lelei {name}. ʻE tāmateʻi ʻa e netiueka ʻi {village} ʻapongipongi mei he 9 ki he 11 "
        + "pongipongi. Tā ki he 123 ki ha tokoni."
    2 =>
      "{name}, ʻoku ʻosi hoʻo paʻanga telefoni ʻapongipongi. Fakafonu ʻaki ha {amount} he ʻaho ni "
        + "ʻi ha falekoloa ʻi {village}. Mālō ʻaupito."
    3 => "Kātaki {name}, ko hoʻo moʻua ki he māhina ni ko e {amount}. Totongi ʻi homau ʻōfisi ʻi "
      + "{village} kimuʻa he ʻaho 20, ke ʻoua naʻa motuhi hoʻo laine. Mālō hoʻo ngāue mo kimautolu."
    4 =>
      "{name}, kuo maʻu hoʻo totongi ko e {amount} ʻi {village}. ʻOku mau fakamālō atu, pea ʻofa "
        + "ke ke maʻu ha ʻaho fiefia."
    5 => "Fanongonongo ki he kāinga ʻo {village}: ʻe fai ʻa e fono ʻi he ʻaho Tūsite ʻi he holo. "
      + "{name}, kātaki ʻo haʻu mo ho fāmili ʻi he taimi 7 efiafi."
    6 => "Mālō {name}! Kuo ke maʻu ha meʻaʻofa ko e {amount} mei ho fāmili ʻi muli. Haʻu mo hoʻo "
      + "tohi fakamoʻoni ki homau ʻōfisi ʻi {village} ʻi he vahaʻa ʻo e 9 mo e 4."
    else =>
      "Fakatokanga ki {village}: ʻoku ʻunu mai ha afā mālohi ki Tonga ʻi he pō ni. {name}, kātaki "
        + "ʻo teuteu ha vai inu, meʻakai, maama mo ha letiō. Haʻi ke maʻu ʻa e ngaahi matapā mo e "
        + "ʻato, pea hiki ki ha feituʻu māʻolunga kapau ʻoku ke nofo ofi ki tahi. ʻOua ʻe ʻalu ki "
        + "tahi. Tokoniʻi ʻa e kau toulekeleka mo e fānau. Kuo mau ʻoatu ha {amount} taʻetotongi ke "
        + "ke tā ʻaki ki ho fāmili. Tā ki he 911 ʻi ha fakatamaki."
  }

  match rng.below(10) {
    0 => unicode.nfd(text)
    1 => text.replace("ʻ", if rng.below(2) == 0 { "‘" } else { "’" })
    else => text
  }
}

// Now and then it has a Tongan name, a double-cost symbol or an emoji.
fn english(edit rng: random.Rng) -> Text {
  name = any_of(if rng.below(10) == 0 { tongan_names } else { english_names }, edit rng)
  village = any_of(english_villages, edit rng)
  amount = if rng.below(10) == 0 { "€{rng.below(200)}" } else { any_amount(edit rng) }
  text = match rng.below(4) {
    0 => "Hi {name}, your balance is now {amount}. Thank you."
    1 =>
      "Hello {name}. The network in {village} will be down tomorrow from 9 to 11 am for repairs. "
        + "Call 123 for help."
    2 => "Dear {name}, your bill for this month is {amount}. Please pay at our office in {village} "
      + "before the 20th, so that your line stays connected. Thank you for being with us."
    else =>
      "{name}, you have received {amount} from your family overseas. Bring your ID to our office "
        + "in {village} between 9 and 4."
  }

  match rng.below(20) {
    0 => text + " 😀"
    1 => text + " [Ref {rng.below(10_000)}]"
    else => text
  }
}

fn any_of(choices: [Text], edit rng: random.Rng) -> Text { choices[rng.below(choices.size)] }

fn any_amount(edit rng: random.Rng) -> Text { "T${rng.below(200)}.{rng.below(100).zero_pad(2)}" }
