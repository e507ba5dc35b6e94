// Inside inline SVG and MathML, a title, a style or a script holds markup and not plain text.

import ./helpers { answer }

test "a comment, an attribute value or CDATA hides a tag in SVG and MathML too" {
  page = each(
    "<svg><title><!-- </title><meta charset=koi8> --></title></svg>",
    "<svg><style><a b='</style><meta charset=koi8>'></a></style></svg>",
    "<math><style><!-- </style><meta charset=koi8> --></style></math>",
    "<svg><![CDATA[ > <meta charset=koi8> ]]></svg>",
  )
  expect answer("{page}<meta charset=utf8>") == "UTF-8 by meta_tag"
}

test "an empty element in an icon doesn't hide the rest of the page" {
  element = each("<title/>", "<style />", "<script href='a.js'/>")
  expect answer("<svg>{element}</svg><meta charset=koi8>") == "KOI8-R by meta_tag"
}
