// Lemmas that let markup.stet jump over what tokenizer.stet reads one character at a time.

part of tokenizer

// A run of characters that leave the mode as it is can be jumped over.
pub proof fn stays_in(text: [u8], from: Int, to: Int, mode: Mode, dialect: Dialect) {
  require 0 <= from <= to <= text.size
  require every at in from..to {
    not sees_markup(text, at, mode) and next_mode(text, at, mode, dialect) == mode
  }

  claim resumes_at(text, from, mode, dialect) == resumes_at(text, to, mode, dialect)
  decreases to - from

  if from < to { stays_in(text, from + 1, to, mode, dialect) }
}

// A tag's attributes end where `tokenized_end` says.
pub proof fn leaves_attributes(text: [u8], at: Int, name: [u8], place: Place, dialect: Dialect) {
  require 0 <= at <= text.size

  spec end = tokenized_end(text, at, place)
  claim resumes_at(text, at, :attributes(name, place), dialect)
    == if end == -1 {
      -1
    } else {
      resumes_at(text, end, content_of(name, end, dialect), dialect)
    }

  decreases text.size - at

  if at < text.size {
    leaves_attributes(text, at + 1, name, next_place(place, text[at]), dialect)
  }
}

// So does the tag that opens at `start`, given where its name ends.
pub proof fn leaves_tag(text: [u8], start: Int, name_end: Int, dialect: Dialect) {
  require 0 <= start and start + 2 <= name_end <= text.size
  require every at in start + 2..name_end { not ends_name(text[at]) }
  require name_end == text.size or ends_name(text[name_end])

  spec name = text[start + 1..name_end]
  spec end = tokenized_end(text, name_end, :between)
  claim resumes_at(text, start + 1, :tag_name(start), dialect)
    == if end == -1 {
      -1
    } else {
      resumes_at(text, end, content_of(name, end, dialect), dialect)
    }

  stays_in(text, start + 1, name_end, :tag_name(start), dialect)
  leaves_attributes(text, name_end, name, :between, dialect)
}

// Reading from the start of the text sees no markup before `resumes_at`, and does see it there.
pub proof fn hides_until_resumed(text: [u8], from: Int, dialect: Dialect) {
  require 0 <= from <= text.size <= max_list_size

  spec start = reading_at(text, from, dialect)
  spec end = resumes_at(text, from, start.mode, start.nesting.dialect())
  claim end < 0 or sees_markup(text, end, mode_at(text, end, dialect))
  claim end < 0 or opens_nothing(text, from, end, dialect)
  claim end >= 0 or is_undecided(text, dialect) == (end == undecided)
  claim every at in from..if end < 0 { text.size } else { end } {
    mode_at(text, at, dialect) is not :text
  }

  decreases text.size - from

  if from < text.size { hides_until_resumed(text, from + 1, dialect) }
}

spec fn opens_nothing(text: [u8], from: Int, to: Int, dialect: Dialect) -> Bool {
  (before, after) = (reading_at(text, from, dialect), reading_at(text, to, dialect))
  after.opened_at == before.opened_at and after.nesting == before.nesting
}

// Text goes on until the next "<".
pub proof fn stays_in_text(text: [u8], from: Int, to: Int, dialect: Dialect) {
  require 0 <= from <= to <= text.size <= max_list_size
  require sees_markup(text, from, mode_at(text, from, dialect))
  require every at in from..to { text[at] != '<' }
  claim sees_markup(text, to, mode_at(text, to, dialect)) and opens_nothing(text, from, to, dialect)
  decreases to - from

  if from < to { stays_in_text(text, from + 1, to, dialect) }
}

// A meta tag is a tag like any other, and text follows it.
pub proof fn leaves_meta_tag(text: [u8], at: Int, dialect: Dialect) {
  claim if is_named(text, at, "<meta") {
    resumes_at(text, at + 1, opened(text, at, dialect), dialect)
      == tokenized_end(text, at + "<meta".size, :between)
  }

  if is_named(text, at, "<meta") { leaves_tag(text, at, at + "<meta".size, dialect) }
}

// A comment, or whatever else runs until a closing mark, ends at the first one.
pub proof fn leaves_at_first_closing(text: [u8], at: Int, mode: Mode, dialect: Dialect) {
  require 0 <= at <= text.size

  spec resumed = resumes_at(text, at, mode, dialect)
  claim if mode is :comment(_) | :until(_, _) {
    (resumed == -1 or (at < resumed <= text.size and is_closed_at(text, resumed, mode, dialect)))
      and every end in at + 1..=text.size {
        if is_closed_at(text, end, mode, dialect) { 0 <= resumed <= end }
      }
  }

  decreases text.size - at

  if at < text.size { leaves_at_first_closing(text, at + 1, mode, dialect) }
}

// A meta tag in the first part of a text is the same tag in all of it.
pub proof fn cut_keeps_meta_tag(cut: [u8], whole: [u8], at: Int, dialect: Dialect) {
  require cut.is_prefix_of(whole) and is_meta_tag(cut, at, dialect)

  spec end = tokenized_end(cut, at + "<meta".size, :between)
  claim is_meta_tag(whole, at, dialect) and tokenized_end(whole, at + "<meta".size, :between) == end
  claim at + "<meta".size < end <= cut.size

  cut_keeps_tag_end(cut, whole, at + "<meta".size, :between)
  cut_keeps_mode(cut, whole, at, end - 1, dialect)
}

// A text that's cut after a meta tag has the same first start tag as all of it.
pub proof fn cut_keeps_first_tag(cut: [u8], whole: [u8], at: Int, dialect: Dialect) {
  require cut.is_prefix_of(whole) and is_meta_tag(cut, at, dialect)

  spec first = next_start_tag(cut, 0, dialect)
  claim next_start_tag(whole, 0, dialect) == first
  claim every name: List<u8> {
    name.has('>') or is_named(cut, first, name) == is_named(whole, first, name)
  }

  spec bracket = tokenized_end(cut, at + "<meta".size, :between) - 1
  cut_keeps_tag_end(cut, whole, at + "<meta".size, :between)
  prove every before in 0..=at {
    is_start_tag(cut, before, dialect) == is_start_tag(whole, before, dialect)
  } by {
    cut_keeps_mode(cut, whole, before, bracket, dialect)
  }
}

proof fn cut_keeps_tag_end(cut: [u8], whole: [u8], at: Int, place: Place) {
  spec end = tokenized_end(cut, at, place)

  require cut.is_prefix_of(whole) and end != -1

  claim tokenized_end(whole, at, place) == end and at < end <= cut.size and cut[end - 1] == '>'

  decreases cut.size - at

  if cut[at] != '>' or place is :quoted(_) {
    cut_keeps_tag_end(cut, whole, at + 1, next_place(place, cut[at]))
  }
}

// The tokenizer never looks ahead past a ">", such as the one at `bracket`.
proof fn cut_keeps_mode(cut: [u8], whole: [u8], at: Int, bracket: Int, dialect: Dialect) {
  require cut.is_prefix_of(whole) and 0 <= at <= bracket < cut.size and cut[bracket] == '>'
  claim reading_at(cut, at, dialect) == reading_at(whole, at, dialect)
  claim if mode_at(cut, at, dialect) is :raw_text(name) { not name.has('>') }
  decreases at

  if at > 0 {
    cut_keeps_mode(cut, whole, at - 1, bracket, dialect)
    current = reading_at(cut, at, dialect).nesting.dialect()
    cut_keeps_step(cut, whole, at - 1, mode_at(cut, at - 1, dialect), bracket, current)
  }
}

proof fn cut_keeps_step(
  cut: [u8],
  whole: [u8],
  at: Int,
  mode: Mode,
  bracket: Int,
  dialect: Dialect,
) {
  require cut.is_prefix_of(whole) and 0 <= at < bracket < cut.size and cut[bracket] == '>'
  require if mode is :raw_text(name) { not name.has('>') }
  claim next_mode(cut, at, mode, dialect) == next_mode(whole, at, mode, dialect)
  claim sees_markup(cut, at, mode) == sees_markup(whole, at, mode)
  claim if next_mode(cut, at, mode, dialect) is :raw_text(name) { not name.has('>') }

  cut_keeps_name(cut, whole, at, "<?xml", bracket)

  prove if cut[at] == '<' { opened(cut, at, dialect) == opened(whole, at, dialect) }
}

proof fn cut_keeps_name(cut: [u8], whole: [u8], at: Int, name: [u8], bracket: Int) {
  require cut.is_prefix_of(whole) and 0 <= at <= bracket < cut.size and cut[bracket] == '>'
  require not name.has('>')
  claim is_named(cut, at, name) == is_named(whole, at, name)
}
