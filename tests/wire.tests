// Packets that nodes in the field already send. A node that hashed differently would mismatch them
// forever, so if one of these fails, mend the code and leave the numbers alone.
//
// The numbers were worked out from the description in messages.stet, with CPython's SipHash-1-3.

import codec
import spread { Config, Item, Node }

const settings: List<Item> = [
  Item { key: 0, version: 0, value: [] },
  Item { key: 7, version: 1, value: copy "every 5 minutes".bytes },
  Item { key: 0x0102_0304, version: 0x0506_0708, value: copy "8 bytes!".bytes },
  Item { key: 0xffff_ffff, version: 0xffff_ffff, value: copy "z".bytes },
]

fn matches(items: [Item], hex: Str) -> Bool {
  packet = codec.from_hex(hex.replace(" ", "")) else panic("bad hex")
  var node = Node.restore(Config {}, items, 0s, 0)
  _ = node.hear(spread.decode(packet), 0s, 0)
  node.is_settled()
}

test "a node matches the packets of one that holds the same items, and no other" {
  packet = each(
    "01 0000 d4faa988",
    "01 0001 db44bd9b",
    "01 beef 0f68de40",
    "01 ffff 5a9a6dcc",
    "02 beef 00000000 00000007 f2249a8f ffffffff 1d4443b1",
    "03 beef 00000000 ffffffff 00000000 00000000 ba0e 00000007 00000001 e081"
      + "01020304 05060708 9638 ffffffff ffffffff ad79",
  )

  expect matches(settings, packet)
  expect not matches(settings[1..], packet)
  expect not matches(settings + [Item { ..settings[3], value: copy "zz".bytes }], packet)
}

test "the hash of no items is 0, whatever the salt" {
  expect matches([], each("01 0000 00000000", "01 beef 00000000"))
  expect matches(settings, "02 beef 00000008 01020303 00000000")
}

// Returns the node's next packet, in hex.
fn next_packet(edit node: Node) -> Text {
  loop {
    if node.poll(node.next_poll(), 0) is some(message) { return codec.hex(message.encode()) }
  }
}

test "the packets that move a large value" {
  config = Config { max_message_size: 31, max_value_size: 100 }
  value = "every 5 minutes, from 9 to 5"
  var nodes = List.filled(2, Node.restore(config, settings, 0s, 0))
  _ = nodes[0].publish(7, value, 0s, 0)

  label = "00000007 00000002 001c ffe9dcb5b127569c"
  exchange = [
    (0, "05 {label}"),
    (1, "06 {label} 0000 001c"),
    (0, "07 {label} 0000 65766572792035206d69"),
    (0, "07 {label} 000a 6e757465732c2066726f"),
    (0, "07 {label} 0014 6d203920746f2035"),
  ]

  for (sender, hex) in exchange {
    sent = next_packet(edit nodes[sender])
    expect sent == hex.replace(" ", "")
    _ = nodes[1 - sender].hear(spread.decode(codec.from_hex(sent) else panic("bad hex")), 0s, 0)
  }

  expect nodes[1].get(7) == Item { key: 7, version: 2, value: copy value.bytes }
}

test "a check is a summary with one part, so a node that can't check still understands it" {
  var node = Node.restore(Config {}, settings, 0s, 0)
  node.check_now(0s, 0)
  sent = next_packet(edit node)
  expect sent.size == 2 * 15 and sent[..2] == "02" and sent[6..22] == "00000000ffffffff"
  expect matches(settings, sent) and not matches(settings[1..], sent)
}
