// A simulated radio network. Its `step` is the loop that a real program would run on each node.

import random { Rng }
import spread { Config, Item, Message, Node }

// Who can hear whom. A grid has the given number of columns. Rooms have the given number of nodes,
// and the only link between two is from the last node of one to the first of the next. The last
// kind lists the nodes that hear each one, so its links may work one way only.
pub type Layout = room | line | grid(Int) | rooms(Int) | heard_by(List<List<Int>>)

// What has been broadcast.
pub data Traffic {
  routines: Int = 0,
  summaries: Int = 0,
  lists: Int = 0,
  items: Int = 0,
  notices: Int = 0,
  requests: Int = 0,
  pieces: Int = 0,
  bytes: Int = 0,
}

pub data Network {
  config: Config,
  layout: Layout,
  nodes: List<Node>,

  // The chance that a neighbor misses a message.
  loss: F64 = 0.0,

  now: Duration = 0s,
  traffic: Traffic = Traffic {},
  rng: Rng,
}

// Starts a node for each list of saved items.
pub fn Network.new(config: Config, layout: Layout, saved: [List<Item>], seed: u64) -> Network {
  var rng = random.new(seed)
  nodes = saved.map(items => Node.restore(config, items, 0s, rng.next()))
  Network { config, layout, nodes, rng }
}

// Wakes the node that's due first, and delivers what it says.
pub fn Network.step(edit self) {
  sender = @next_to_wake()
  @now = @nodes[sender].next_poll()
  message = @nodes[sender].poll(@now, @rng.next()) else return
  packet = message.encode()
  if packet.size > @config.max_message_size { panic("the radio can't send {packet.size} bytes") }
  @traffic.count(message, packet.size)

  for receiver in 0..@nodes.size {
    if @layout.links(sender, receiver) and not @rng.chance(@loss) {
      _ = @nodes[receiver].hear(spread.decode(packet), @now, @rng.next())
    }
  }
}

pub fn Network.run_for(edit self, span: Duration) {
  end = @now + span
  while @nodes[@next_to_wake()].next_poll() <= end { @step() }
  @now = end
}

// Runs until every node holds the same items, and returns how long that took, or none if it's
// longer than the limit.
pub fn Network.run_until_agreed(edit self, limit: Duration) -> Duration? {
  start = @now
  while not @nodes.all(node => node.items() == @nodes[0].items()) {
    // Only items or a piece can change the answer.
    sent = @traffic.items + @traffic.pieces
    while @traffic.items + @traffic.pieces == sent {
      @step()
      if @now - start > limit { return none }
    }
  }

  @now - start
}

pub fn Network.publish(edit self, at: Size, key: u32, value: [u8]) {
  _ = @nodes[at].publish(key, value, @now, @rng.next())
}

pub fn Network.check_now(edit self, at: Size) { @nodes[at].check_now(@now, @rng.next()) }

// Replaces a node with one that has just been switched on.
pub fn Network.restart(edit self, at: Size, saved: [Item]) {
  @nodes[at] = Node.restore(@config, saved, @now, @rng.next())
}

fn Network.next_to_wake(self) -> Size {
  @nodes.find_min_by(node => node.next_poll()) else panic("the network has no nodes")
}

// Whether b hears a.
pub fn Layout.links(self, a: Size, b: Size) -> Bool {
  match self {
    :room => a != b
    :line => (a - b).abs() == 1
    :grid(columns) => (a / columns - b / columns).abs() + (a % columns - b % columns).abs() == 1
    :rooms(size) => a != b and (a / size == b / size or (a - b).abs() == 1)
    :heard_by(hearers) => hearers[a].has(b)
  }
}

pub fn Traffic.messages(self) -> Int {
  @routines + @summaries + @lists + @items + @notices + @requests + @pieces
}

fn Traffic.count(edit self, message: Message, size: Size) {
  @bytes += size
  match message {
    :routine(_) => @routines += 1
    :summary(_) => @summaries += 1
    :versions(_) => @lists += 1
    :items(_) => @items += 1
    :notice(_) => @notices += 1
    :request(_) => @requests += 1
    :piece(_) => @pieces += 1
  }
}
