import server/scenarios { run_command }

test "the demo reports a page's conflicts" with scenarios {
  scenarios.run(main, autostart: false, () => {
    result = run_command("latin1", input: "\u{feff}<!-- <meta charset=sjis> --><meta charset=koi8>")
    expect result.exit_code == 0
    expect result.stdout.lines() == [
      "encoding: UTF-8",
      `because: byte_order_mark at byte 0 says "UTF-8"`,
      "skip: 3",
      `conflict: outside_label says "latin1" (outranked)`,
      `conflict: meta_tag at byte 31 says "koi8" (outranked)`,
    ]
  })
}

test "the demo says when the search gave up" with scenarios {
  scenarios.run(main, autostart: false, () => {
    result = run_command("", input: "<div><svg></div><script>a<b</script><meta charset=koi8>")
    expect result.exit_code == 0
    expect result.stdout.lines() == [
      "encoding: not declared",
      "skip: 0",
      "gave up on unclear markup, so a meta tag may have been missed",
    ]
  })
}

test "the demo takes a Content-Type among its outside labels" with scenarios {
  scenarios.run(main, autostart: false, () => {
    arguments = "bogus '--content-type=text/plain; charset=koi8' --content-type=text/plain"
    result = run_command(arguments, input: "<meta charset=utf8>")
    expect result.exit_code == 0
    expect result.stdout.lines() == [
      "encoding: KOI8-R",
      `because: content_type says "koi8"`,
      "skip: 0",
      `conflict: outside_label says "bogus" (unknown_label)`,
    ]
  })
}
