// The spring that the page's address names.
import router
import ./rules/pool { Kind, SpringNumber }

fn address_of(kind: Kind, number: SpringNumber) -> Href {
  match kind {
    :valley => "?spring={number}"
    :mountain => "?mountain={number}"
  }
}

// Stet wants this word written out in an address, so it's read back from one.
fn word_for(kind: Kind) -> Text { "{address_of(kind, 1)}".cut('=').0.replace("?", "") }

expect Kind.all.map(word_for) == ["spring", "mountain"]

pub fn show(kind: Kind, number: SpringNumber) { router.replace(address_of(kind, number)) }

// A valid mountain number wins. With no valid number at all, it's the first valley spring.
pub fn spring() -> (Kind, SpringNumber) {
  if number_for(:mountain) is some(number) { return (:mountain, number) }
  (:valley, number_for(:valley) else 1)
}

fn number_for(kind: Kind) -> SpringNumber? {
  SpringNumber.of(try router.query(word_for(kind))?.to_int())
}
