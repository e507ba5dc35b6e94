// The search for meta tags says so when it stops because it can't tell which rules apply.

import prescan { Options }
import ./helpers { sample_aliases }

test "a search that ends early doesn't look like a page that declares nothing" {
  options = Options { format: :html }
  page = "<div><svg></div><script>a<b</script><meta charset=koi8>"
  expect prescan.find(page, sample_aliases(), options)
    != prescan.find("<div></div>", sample_aliases(), options)
}
