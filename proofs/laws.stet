// Rules about several calls. Each function makes those calls, and is only here to be proved.

part of prescan

// However a document is split, a Finder has settled by the time that the limit is reached, and its
// answer is the one that `find` gives for the whole.
fn chunks_dont_matter(chunks: [List<u8>], table: Aliases, options: Options) -> Bool {
  claim result

  var finder = Finder(table, options), document = List<u8>()
  for chunk in chunks {
    // The finder always holds the opening of what has been pushed so far.
    invariant finder.is_set_up_as(Finder(table, options)) and finder.opening.is_opening_of(document)
    invariant (finder.answer is none) == not finder.opening.is_full()

    document.extend(chunk)
    if finder.push(chunk) is :needs_more and document.size >= options.limit { return false }
  }

  var whole = Finder(table, options)
  _ = whole.push(document)
  proof window.opening_is_unique(finder.opening, whole.opening, document)
  finder.finish() == find(document, table, options)
}

fn bytes_past_the_limit_dont_matter(document: [u8], table: Aliases, options: Options) -> Bool {
  claim result

  within = document.first_items(options.limit)
  var whole = Finder(table, options), cut = Finder(table, options)
  _ = whole.push(document)
  _ = cut.push(within)
  proof window.opening_is_unique(whole.opening, cut.opening, within)
  find(document, table, options) == find(within, table, options)
}

// Unless the answer says that it gave up, every meta tag of a page that's whole within the limit,
// and isn't hidden, has been weighed.
fn no_tag_is_missed_silently(document: [u8], table: Aliases, options: Options) -> Finding {
  spec within = document.first_items(options.limit)
  claim misses_no_tag_silently(result, within, layout_of(within), options.read_as(), table)

  var finder = Finder(table, options)
  _ = finder.push(document)
  proof window.holds_all_of_page(finder.opening, within)
  prove layout_of(finder.opening.bytes) == layout_of(within)
  finding = finder.finish()
  prove misses_no_tag_silently(finding, within, layout_of(within), options.read_as(), table)
  find(document, table, options)
}

// A header that gives a charset when it's read strictly gets the answer of that reading alone.
fn strict_charsets_stand(document: [u8], table: Aliases, options: Options) -> Bool {
  claim result

  strict = content_type.parse_strictly(options.content_type else "")
  var whole = Finder(table, options)
  _ = whole.push(document)
  outside = Outside { labels: options.outside_labels, charsets: strict.charsets }
  whole.opening.format == formats.choose(options.format, strict.media_type)
    and (strict.charsets.is_empty()
      or find(document, table, options) == conclude(whole.opening, outside, table))
}

// A Finder takes the same bytes, reads them as the same format and settles at the same point as one
// that has no header, and is just told the format that the strict reading gives.
fn charsets_dont_steer_the_search(document: [u8], table: Aliases, options: Options) -> Bool {
  claim result

  strict = content_type.parse_strictly(options.content_type else "")
  format = formats.choose(options.format, strict.media_type)
  var served = Finder(table, options)
  var told = Finder(table, Options { ..options, format, content_type: none })
  settles_alike = (served.push(document) is :needs_more) == (told.push(document) is :needs_more)
  proof window.opening_is_unique(served.opening, told.opening, document)
  settles_alike
    and served.opening.format == told.opening.format
    and served.opening.bytes == told.opening.bytes
}
