// Follows text as it arrives, to tell when no more of it could change what `declarations_in`
// returns.

part proofs/progress

import ./charset_rule
import ./coding_comment
import ./formats { Format }
import ./xml_declaration

// A page is never done, since another meta tag can always follow.
pub type Progress =
  | start
  | blank(coding_comment.Stage)
  | source(coding_comment.Stage)
  | xml(xml_declaration.Stage)
  | css(charset_rule.Stage)
  | page
  | text

pub table starting_progress(format: Format) -> Progress {
  :unknown => :start
  :html    => :page
  :xml     => :xml(:before)
  :source  => :source(:first_line)
  :css     => :css(:opening(0))
  :text    => :text
}

pub fn Progress.after(self, char: u8) -> Progress {
  match self {
    :start | :blank(_) if char == '<' => :page
    :start if char == '@' => :css(:opening(1))
    :start if char.is_space() => :blank(coding_comment.Stage.first_line.after(char))
    :start => :source(coding_comment.Stage.first_line.after(char))
    :blank(stage) if char.is_space() => :blank(stage.after(char))
    :blank(stage) | :source(stage) => :source(stage.after(char))
    :xml(stage) => :xml(stage.after(char))
    :css(stage) => :css(stage.after(char))
    :page | :text => self
  }
}

pub fn Progress.is_done(self) -> Bool { self is :source(:done) | :xml(:done) | :css(:done) | :text }
