// The text of a map's file, both as it's written and as it's read. A map is an SVG picture that
// carries its own layout and any ledger, so they're always saved together:
//
//     <svg class="diskmap" ATTRIBUTES>
//     PICTURE
//     <defs><desc id="ledger">LEDGER</desc>
//     <desc id="layout">LAYOUT</desc></defs>
//     </svg>
//
// LEDGER and LAYOUT are sealed, so they're in base 64 and need no escaping. The layout is last, so
// a map that was cut short is never taken for one with no ledger. Maps from earlier builds are
// found by the same text, so none of it can change, not even the spacing.
import markup
import ./layouts { Layout }
import ./ledgers { Ledger }

pub const signature = `<svg class="diskmap"`
const defs_tag = "<defs>"
const layout_tag = `<desc id="layout">`
const ledger_tag = `<desc id="ledger">`

// Only a map with no ledger has this.
const layout_alone = "{defs_tag}{layout_tag}"

// `attributes` are the rest of the svg element's, and aren't escaped.
pub fn write(attributes: Str, picture: Html, layout: Str, ledger: Ledger?) -> Text {
  before_layout = if ledger is some(kept) {
    "{defs_tag}{ledger_tag}{kept.encode()}</desc>\n{layout_tag}"
  } else {
    layout_alone
  }

  "{signature} {attributes}>\n{picture.xml()}\n{before_layout}{layout}</desc></defs>\n</svg>\n"
}

// Whether it was written with a ledger. Damage to the ledger's tag can't pass for having none.
pub fn has_ledger(map: [u8]) -> Bool { map.contains(ledger_tag) or not map.contains(layout_alone) }

// Each of these is none if it's missing or damaged.
pub fn layout_in(map: [u8]) -> Layout? { layouts.decode(try text_after(layout_tag, map)) }
pub fn ledger_in(map: [u8]) -> Ledger? { ledgers.decode(try text_after(ledger_tag, map)) }

fn text_after(tag: Str, map: [u8]) -> Str? {
  (_, some(rest)) = map.cut_bytes(tag) else return none
  (encoded, some(_)) = rest.cut('<') else return none
  encoded.utf8()
}
