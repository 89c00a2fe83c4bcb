// What the writer and the nodes say to each other. Any letter may be lost, repeated or late.
import ./given_up { GivenUp }
import ./manifest { Manifest, Version }
import ./membership { NodeId, NodeSet, Swap, SwapStep }
import ./records { Epoch, Gaps, Holdings, Record }

// Some records, with the manifest that their sender follows.
pub data Batch { manifest: Manifest, records: List<Record> }

// A node's manifest, and positions that it holds. It may hold others too.
pub data Receipt { version: Version, holdings: Holdings }

// Asks a node whether it's there. Each order to rebuild has a number of its own within the epoch.
pub data RollCall { epoch: Epoch, number: Size }

pub type Request = store(Batch) | fence(Epoch, GivenUp) | call(RollCall)
pub type Reply = stored(Receipt) | fenced(Epoch, whole_log: Batch) | present(RollCall)
pub type Gossip = ask(Version, Gaps) | offer(Batch)

pub type Letter =
  | request(to: NodeId, Request)
  | reply(from: NodeId, Reply)
  | gossip(from: NodeId, to: NodeId, Gossip)

// What an onlooker is told.
pub type Event =
  | acknowledged(first: Int, last: Int)
  | found(point: Size, sources: List<NodeId>)
  | cut_is_final(point: Size)
  | swapped(SwapStep, Swap)       // The writer that took the step has confirmed it.
  | swap_decided(SwapStep, Swap)  // It hasn't, but a recovery or a rebuild has made it certain.
  | given_up(Swap)
  | rebuilt(members: NodeSet)
  | filled(NodeId, peer: NodeId, positions: List<Int>)
  | dropped(NodeId, positions: List<Int>)
  | refused(NodeId, positions: List<Int>)

// The rules do no input or output. They leave it here for whoever drives them.
pub data Outbox { letters: List<Letter> = [], events: List<Event> = [] }
