// Follows text as it arrives, to tell when no more of it could change what `declarations_in`
// returns.

part proofs/progress

import ./charset_rule
import ./coding_comment
import ./formats { Format }
import ./xml_declaration

// An unknown document is at `start`, and then `blank` while it's all whitespace. Its lines are
// counted meanwhile, in case it's source code. Unknown markup is followed as a page, which is never
// done, since another meta tag can always follow.
pub type Progress =
  | start
  | blank(coding_comment.Stage)
  | source(coding_comment.Stage)
  | xml(xml_declaration.Stage)
  | css(charset_rule.Stage)
  | page
  | text

pub table starting_progress(format: Format) -> Progress {
  :unknown => :start
  :html    => :page
  :xml     => :xml(:before)
  :source  => :source(:first_line)
  :css     => :css(:opening(0))
  :text    => :text
}

pub fn Progress.after(self, char: u8) -> Progress {
  match self {
    :start => after_blanks(:first_line, char, is_very_first: true)
    :blank(stage) => after_blanks(stage, char, is_very_first: false)
    :source(stage) => :source(stage.after(char))
    :xml(stage) => :xml(stage.after(char))
    :css(stage) => :css(stage.after(char))
    :page | :text => self
  }
}

// Follows an unknown document that has had only whitespace so far, if anything. Whichever stage
// takes over is given `char` too.
fn after_blanks(as_source: coding_comment.Stage, char: u8, is_very_first: Bool) -> Progress {
  if char.is_space() { return :blank(as_source.after(char)) }
  match formats.guess(char, is_very_first) {
    :markup => :page
    :stylesheet => :css(charset_rule.Stage.opening(0).after(char))
    :source => :source(as_source.after(char))
  }
}

pub fn Progress.is_done(self) -> Bool { self is :source(:done) | :xml(:done) | :css(:done) | :text }
