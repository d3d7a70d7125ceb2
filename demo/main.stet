// A field of 25 sensors, each of which hears only the four beside it, and misses one message in
// five. network.stet has the loop that drives each node.

import spread { Config, Item }
import ./network { Network, Traffic }

const setting_count = 200
const sample_rate: u32 = 42

fn factory_settings() -> List<Item> {
  List.filled_by(setting_count, key => Item { key: u32(key), version: 1, value: copy "off".bytes })
}

// Prints how many messages of each kind were broadcast since the last report.
fn report(edit field: Network, event: Str) {
  sent = replace(edit field.traffic, Traffic {})
  Console.print(event)
  Console.print(
    "  routine: {sent.routines}, split summaries: {sent.summaries}, version lists: {sent.lists}, "
      + "items: {sent.items}, bytes: {sent.bytes.with_commas()}"
  )
}

fn report_spread(edit field: Network, event: Str) {
  time = field.run_until_agreed(24h) else panic("the sensors still disagree after a day")
  report(edit field, "{event}, and all agree after {time.round_up(1s)}.")
}

fn main() {
  config = Config { shortest_interval: 1s, longest_interval: 1h, redundancy: 2 }
  var field = Network.new(config, :grid(5), List.filled(25, factory_settings()), seed: 1)
  field.loss = 0.2

  field.run_for(2h)
  report(
    edit field,
    "25 sensors start with the same {setting_count} settings, and run for 2 hours.",
  )
  field.run_for(2h)
  report(edit field, "They run for 2 more hours.")

  field.publish(0, sample_rate, "every 5 minutes")
  report_spread(edit field, "A sensor in one corner changes a setting")
  setting = field.nodes[24].get(sample_rate) else panic("the setting was lost")
  Console.print("  The far corner has version {setting.version}: {setting.value.utf8_lossy()}")

  field.run_for(2h)
  report(edit field, "They slow down again, over 2 hours.")

  field.restart(12, factory_settings())
  report_spread(edit field, "The middle sensor is reset to its factory settings")
}
