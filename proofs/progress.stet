// Proves that following an unknown document never ends early in a page.

part of progress

import ../declarations { blank_end, is_page }

// Whether this is where following a text of an unknown format could have led.
pub spec fn Progress.fits(self, text: [u8]) -> Bool {
  match self {
    :start => text.size == 0
    :blank(_) => blank_end(text) == text.size
    :source(_) | :css(_) => blank_end(text) < text.size and text[blank_end(text)] != '<'
    :xml(_) | :text => false
    :page => true
  }
}

pub proof fn still_fits(progress: Progress, text: [u8], char: u8) {
  claim if progress.fits(text) { progress.after(char).fits(text + [char]) }
}

// Only source code and stylesheets are ever done, and no more text can make a page of those.
pub proof fn done_is_no_page(progress: Progress, cut: [u8], whole: [u8]) {
  require cut.is_prefix_of(whole) and progress.is_done() and progress.fits(cut)
  claim not is_page(cut, :unknown) and not is_page(whole, :unknown)
}
