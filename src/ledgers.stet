// What a map keeps for the next survey's report, and how that's saved. It's apart from the layout,
// so only a survey that reports has to read it.
import bytes { Bytes }
import codec
import ./records { Record }

pub data Ledger { record: Record }

Ledger is Bytes { is_saved = true }

pub fn Ledger.encode(self) -> Text { codec.base64(bytes.encode(self)) }

pub fn decode(text: Str) -> Ledger? {
  ledger = try bytes.try_decode<Ledger>(try codec.from_base64(text))
  if ledger.record.is_sound() { ledger } else { none }
}
