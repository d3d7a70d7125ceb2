import codec

fn bytes_of(hex: Str) -> List<u8> { codec.from_hex(hex.replace(" ", "")) else panic("bad hex") }

fn expect_format(message: Message, hex: Str) {
  expect message.encode() == bytes_of(hex)
  expect decode(bytes_of(hex)) == message
}

test "a routine summary's format" {
  expect_format(:routine(Routine { salt: 0x0102, hash: 0xaabb_ccdd }), "01 0102 aabbccdd")
}

test "a summary's format" {
  parts: List<Part> = [
    Part { span: Span { first: 3, last: 9 }, hash: 0xaa },
    Part { span: Span { first: 10, last: 0xffff_ffff }, hash: 0xbb },
  ]

  expect_format(
    :summary(Summary { salt: 7, parts }),
    "02 0007 00000003 00000009 000000aa ffffffff 000000bb",
  )
}

test "a version list's format" {
  entries: List<Entry> = [
    Entry { key: 3, version: 1, tag: 0xaa },
    Entry { key: 9, version: 2, tag: 0xbb },
  ]
  expect_format(
    :versions(VersionList { salt: 7, span: Span { first: 3, last: 9 }, entries }),
    "03 0007 00000003 00000009 00000003 00000001 00aa 00000009 00000002 00bb",
  )
}

test "the format of items" {
  expect_format(
    :items([
      Item { key: 9, version: 2, value: [0xaa, 0xbb] },
      Item { key: 3, version: 1, value: [] },
    ]),
    "04 00000009 00000002 0002 aabb 00000003 00000001 0000",
  )
}

const sample = Label { key: 9, version: 2, size: 1000, fingerprint: 0xa1a2_a3a4_a5a6_a7a8 }
const sample_hex = "00000009 00000002 03e8 a1a2a3a4a5a6a7a8"

test "a notice's format" { expect_format(:notice(sample), "05 {sample_hex}") }

test "a request's format" {
  ranges: List<Range> = [Range { start: 0, end: 79 }, Range { start: 158, end: 1000 }]
  expect_format(:request(Request { label: sample, ranges }), "06 {sample_hex} 0000 004f 009e 03e8")
}

test "a piece's format" {
  piece = Piece { label: sample, start: 998, bytes: [0xaa, 0xbb] }
  expect_format(:piece(piece), "07 {sample_hex} 03e6 aabb")
}

test "what isn't a message is refused" {
  hex = each(
    "",
    "08",  // There's no such kind.
    "01 0102 aabbcc",  // It's cut short.
    "01 0102 aabbccdd 00",  // It has a byte too many.
    "02 0007 00000003",  // It has no parts.
    "02 0007 00000003 00000002 000000aa",  // The part ends before it begins.
    "02 0007 00000003 ffffffff 000000aa ffffffff 000000bb",  // A part follows the last key.
    "03 0007 00000009 00000003",  // The span ends before it begins.
    "03 0007 00000003 00000009 0000000a 00000001 00aa",  // The key is outside the span.
    "03 0007 00000003 00000009 00000004 00000001 00aa 00000004 00000002 00bb",  // A key repeats.
    "04 00000009 00000002 0003 aabb",  // The value is cut short.
    "05",  // It has no label.
    "05 {sample_hex} 00",  // It has a byte too many.
    "05 00000009 00000002 0000 a1a2a3a4a5a6a7a8",  // The value has no bytes to send.
    "06 {sample_hex}",  // It asks for nothing.
    "06 {sample_hex} 0005 0005",  // The range is empty.
    "06 {sample_hex} 0000 03e9",  // The range runs past the value's end.
    "07 {sample_hex} 0000",  // The piece is empty.
    "07 {sample_hex} 03e7 aabb",  // The piece runs past the value's end.
    "07 {sample_hex} ffff aabb",  // It begins past the end.
  )

  expect decode(bytes_of(hex)) fails Malformed {}
}

test "a message reads back as it was written" (message: Message) {
  expect decode(message.encode()) == message
}

type Kind = u8 where 1 <= it <= 7

test "bytes are either refused, or are exactly one message's" (kind: Kind, rest: List<u8>) {
  bytes = concat([[kind], rest])
  message = decode(bytes) catch _ { return }
  expect message.encode() == bytes
}
