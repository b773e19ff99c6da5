// Helpers for the page tests, which mostly play map 8. Its onions spell PARTICLES.
import test_tabs { BrowserTab, open_tab }

pub fn open_map_8() -> BrowserTab { open_tab("/?map=8") }
