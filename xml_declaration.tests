fn label_in(text: Str) -> Text? { (try find(text)).label }

test label_in {
  `<?xml version="1.0" encoding="koi8"?><a/>` => "koi8"
  `<?xml version='1.0' encoding = 'koi8' standalone='yes' ?>` => "koi8"
  "\n <?xml\nencoding='koi8'?>"        => "koi8"
  `<?xml encoding=koi8?>`              => "koi8"
  `<?xml encoding="koi8">`             => "koi8"
  `<?xml encoding=""?>`                => ""
  `<?xml version="1.0"?><a encoding="koi8"/>` => none
  `<?xml version='encoding="koi8"'?>`  => none
  `<?xml my-encoding="koi8"?>`         => none
  `<?xml encoding="koi8?>`             => none
  `<?xml encoding="koi8"`              => none
  `<?xml-stylesheet encoding="koi8"?>` => none
  `<a/><?xml encoding="koi8"?>`        => none
  `<!-- <?xml encoding="koi8"?> -->`   => none
  ""                                   => none
}
