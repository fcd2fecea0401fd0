// Addresses that hold a lagoon. It comes after the "#", which no server is sent.
import browser
import router
import widgets/toasts
import ./game
import ./kept_race
import ./rules/own_lagoon { OwnLagoon }
import ./rules/packed { pack, unpack }

fn own_address() -> Text { router.url.cut('#').0 }

pub fn address_of(lagoon: OwnLagoon) -> Text {
  "{window.origin}{own_address().cut('?').0}#{pack(lagoon)}"
}

pub fn follow(text: Str) {
  // It stores nothing but the race, so the draft and the shelf are untouched.
  claim never uses Storage.set except [kept_race.replace]

  // The link goes at once, so that a reload doesn't open it again, whatever comes of it.
  router.replace(Href.on_this_site(own_address()) else "/")
  if unpack(text) is some(lagoon) {
    game.begin(:own(lagoon))
  } else {
    toasts.show("This link doesn't hold a lagoon.", kind: :error, duration: 10s)
  }
}
