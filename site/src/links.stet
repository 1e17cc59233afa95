// The page's address, which may name a fresh house. It says nothing of anyone's icing.
import browser
import router
import ./rules/fresh/names { Name }

pub type Link = absent | broken | to(Name)

pub fn followed() -> Link {
  slug = router.query("house") else return :absent
  :to(Name.linked(slug) else return :broken)
}

// After this, a reload opens the house that was opened last.
pub fn forget() {
  if followed() == :absent { return }
  router.replace(Href.on_this_site(path()) else "?")
}

pub fn address_of(name: Name) -> Text { "{window.origin}{path()}?house={name.slug()}" }

fn path() -> Text { router.url.cut('#').0.cut('?').0 }

// The clipboard is behind a port, since a test can't make the real one refuse.
pub port Copier {
  put(text: Str) within 5s -> copied | refused
}

pub data BrowserCopier {}

pub BrowserCopier is Copier {
  fn put(self, text: Str) -> Copier.put {
    if await Clipboard.write(text) { :copied } else { :refused }
  }
}
