// Sample notices, personalized for made-up subscribers.

const names: List<Text> = ["Sione", "Mele", "Tēvita", "ʻAna", "Sālote", "Viliami", "Lōpeti"]
const villages: List<Text> = ["Nukuʻalofa", "Neiafu", "Pangai", "Muʻa", "Vainī"]

pub fn english(subscriber: Size) -> Text {
  (name, village) = details(subscriber)
  "Hello {name}. The network in {village} will be down tomorrow from 9 to 11 am for repairs. "
    + "Call 123 for help. Account {subscriber}."
}

pub fn tongan(subscriber: Size) -> Text {
  (name, village) = details(subscriber)
  "Mālō e lelei {name}. ʻE tāmateʻi ʻa e netiueka ʻi {village} ʻapongipongi mei he 9 ki he 11 "
    + "pongipongi. Tā ki he 123 ki ha tokoni. Fika {subscriber}."
}

fn details(subscriber: Size) -> (Str, Str) {
  (names[subscriber % names.size], villages[subscriber % villages.size])
}
