// Helpers for comparing the meta tags that `find` reports with the plain reader's.

import prescan { Options }
import ./helpers { gives_up, sightings }
import ./plain_html

const whole_page = Options { format: :html, limit: 100_000 }

// The page is in each comparison so that a failure shows it.
pub fn expect_all_real_tags(page: [u8]) {
  shown = page.utf8_lossy()
  expect (shown, sightings(page, whole_page)) == (shown, plain_html.meta_declarations(page))
  expect (shown, gives_up(page, whole_page)) == (shown, false)
}

// The search may end early, if it says so. But it can't skip a tag or make one up.
pub fn expect_only_real_tags(page: [u8]) {
  if not gives_up(page, whole_page) { return expect_all_real_tags(page) }
  (shown, found) = (page.utf8_lossy(), sightings(page, whole_page))
  expect (shown, found[..]) == (shown, plain_html.meta_declarations(page).first_items(found.size))
}

// Only a page that isn't tidy may end the search early.
pub fn expect_all_real_tags_if_tidy(page: [u8]) {
  if plain_html.is_tidy(page) { expect_all_real_tags(page) } else { expect_only_real_tags(page) }
}

// Each has tags that are real by one set of rules, and hidden by another.
pub const probes: List<Text> = [
  "<style><!-- </style><meta charset=a> --><meta charset=b>",
  "<style><meta charset=a></style><meta charset=b>",
  "<script><a b='</script><meta charset=a>'><meta charset=b>",
  "<xmp/><!-- </xmp><a b='--><meta charset=a>'><meta charset=b>",
  "<![CDATA[ > <meta charset=a> ]]><meta charset=b>",
  "<![CDATA[ > <!-- ]]> <meta charset=a> --><meta charset=b>",
  "<plaintext><meta charset=a>",
]
