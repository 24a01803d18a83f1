// The windows that the layouts in site/layouts.css are tried in, and what their tests share.
import test_tabs { BoundingBox, BrowserTab, css, open_tab }
import ../player { inspect, link }

// Phones and tablets either way up, and a laptop at its own size and zoomed to 200% and 400%.
pub const common_windows = [
  (320, 568), (568, 320), (375, 667), (667, 375), (844, 390), (768, 1024), (1024, 768), (1280, 800),
  (640, 400), (320, 256),
]

// Windows of at least 1280 by 620, on both sides of the compact workbench's limit.
pub const laptop_windows = [
  (1280, 620), (1366, 650), (1280, 699), (1536, 730), (1280, 759), (1280, 760), (1920, 800),
  (2560, 620), (1280, 1400), (2560, 1300),
]

// Windows of at least 360 by 700 or 1280 by 620. They have each layout at its narrowest and its
// widest, and some are taller than the page.
pub const roomy_windows = [
  (360, 700), (719, 700), (360, 1600), (720, 700), (1179, 700), (768, 1400), (1180, 700),
  (1280, 620), (2560, 620), (2560, 1300),
]

pub fn window(width: Int, height: Int) -> BoundingBox {
  BoundingBox { x: 0.0, y: 0.0, width: F64(width), height: F64(height) }
}

// A box may stick out by less than a pixel.
pub fn encloses(outer: BoundingBox, inner: BoundingBox) -> Bool {
  inner.x > outer.x - 1.0
    and inner.y > outer.y - 1.0
    and inner.x + inner.width < outer.x + outer.width + 1.0
    and inner.y + inner.height < outer.y + outer.height + 1.0
}

pub fn open_with_hob_striped(width: Int, height: Int) -> BrowserTab {
  tab = open_tab("/")
  tab.resize(width, height)
  inspect(tab, "Ivy", "chest")
  for hatch in ["head", "chest", "belly"] { inspect(tab, "Hob", hatch) }
  link(tab, "Hob", "Ivy")
  expect tab.name_of(css(".is-contradicted")) == "Ivy built Hob"
  tab
}
