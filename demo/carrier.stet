// Sample settings, for a carrier to replace with its own.

import smsplan { Capacity, Settings }

// The default alphabet and extension table of GSM 03.38, with the usual capacities.
pub fn gsm() -> Settings {
  Settings {
    alphabet: "@£$¥èéùìòÇ\nØø\rÅåΔ_ΦΓΛΩΠΨΣΘΞÆæßÉ !\"#¤%&'()*+,-./0123456789:;<=>?"
      + "¡ABCDEFGHIJKLMNOPQRSTUVWXYZÄÖÑÜ§¿abcdefghijklmnopqrstuvwxyzäöñüà",
    double_cost: "\u{c}" + `^{}\[~]|€`,
    narrow: Capacity { single: 160, multipart: 153 },
    wide: Capacity { single: 70, multipart: 67 },
  }
}
