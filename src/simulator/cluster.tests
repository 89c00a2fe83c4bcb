import ../protocol/membership { Site }
import ../protocol/records { Reading }
import ../protocol/samples { a1, a2, b1, b2, c1, c2, c3 }

const founders = [a1, a2, b1, b2, c1, c2]

fn Cluster.settle(edit self) {
  for _ in 0..300 { _ = @advance() }
}

fn Cluster.carry_out(edit self, order: Order) {
  @order(order)
  @settle()
}

fn Cluster.write(edit self, values: [Int]) {
  @carry_out(:write(values.map(value => Reading { pile: 1, value })))
}

fn Cluster.restart_writer(edit self) {
  @crash_writer()
  @start_writer()
  @settle()
}

fn Cluster.run_only(edit self, running: [NodeId]) {
  for id in @machines.keys() {
    @set_health(id, if running.has(id) { :up } else { :down })
  }
}

fn Cluster.values(self) -> List<Int>? { (try @writer()).log.map(record => record.reading.value) }

fn founders_in(mask: Int) -> List<NodeId> {
  founders.filter(id => ((mask >> (Int(id.site) * 2 + id.number - 1)) & 1) == 1)
}

test "any four nodes take a write and any three recover it, but no fewer do" {
  for write_mask in 0..64 {
    holders = founders_in(write_mask)
    var written = Cluster.new(random.new(write_mask))
    written.run_only(holders)
    written.write([1, 2])
    expect written.writer()?.durable == if holders.size >= 4 { 2 } else { 0 }
    if holders.size < 4 { continue }
    for recovery_mask in 0..64 {
      survivors = founders_in(recovery_mask)
      var cluster = copy written
      cluster.run_only(survivors)
      cluster.restart_writer()
      if survivors.size >= 3 {
        expect cluster.values() == [1, 2]
      } else {
        expect cluster.values() is none
      }
    }
  }
}

test "a whole group that was cut off doesn't return when the late nodes outnumber the rest" {
  var cluster = Cluster.new(random.new(1))
  cluster.write([1])
  cluster.run_only([c1, c2])
  cluster.write([2])
  cluster.run_only([a1, a2, b1, b2])
  cluster.crash_writer()
  for id in [a1, a2, b1, b2] { cluster.network.block(id, 2) }
  cluster.restart_writer()
  cluster.network.heal()
  cluster.run_only([a1, c1, c2])
  cluster.restart_writer()
  expect cluster.values() == [1]
}

test "a destroyed site is replaced a node at a time, and can then outlive another" {
  (lost, next) = each((Site.a, Site.b), (Site.b, Site.c), (Site.c, Site.a))
  var cluster = Cluster.new(random.new(1))
  dead = founders.filter(id => id.site == lost)
  for id in dead { cluster.set_health(id, :destroyed) }
  for id in dead {
    cluster.carry_out(:replace(id))
    cluster.write([id.number])
    cluster.carry_out(:finish)
  }

  cluster.run_only(cluster.machines.keys().filter(id => id.site != next))
  expect dead.all(id => cluster.machines[id].health is :destroyed)
  cluster.restart_writer()
  cluster.write([3])
  expect cluster.values() == [1, 2, 3] and cluster.writer()?.durable == 3
}

test "a swap outlasts the writer, and can still go either way" {
  (ending, kept) = each((Order.finish, c3), (Order.abandon, c2))
  var cluster = Cluster.new(random.new(1))
  cluster.carry_out(:replace(c2))
  cluster.write([1])
  cluster.restart_writer()
  cluster.carry_out(ending)
  cluster.run_only([a1, a2, b1, kept])
  cluster.write([2])
  cluster.run_only([b2, c1, kept])
  cluster.restart_writer()
  expect cluster.values() == [1, 2]
}

test "a writer that's down or recovering takes no orders" {
  var cluster = Cluster.new(random.new(1))
  cluster.crash_writer()
  expect cluster.write([1]) fails WriterIsDown {}
  cluster.start_writer()
  expect cluster.write([1]) fails Refusal.recovering
}

test "starting a writer that's still recovering doesn't start it again" {
  var cluster = Cluster.new(random.new(1))
  cluster.run_only(founders[..each(2, 3)])
  cluster.restart_writer()
  cluster.start_writer()
  expect cluster.epoch == 2
}

fn Cluster.values_on(self, id: NodeId) -> List<Int> {
  @read_disk(id).map(record => record.reading.value)
}

// Only site c has the second group, and no letter from the writer is still on its way.
fn with_stranded_group() -> Cluster {
  var cluster = Cluster.new(random.new(1))
  cluster.write([1])
  cluster.run_only([c1, c2])
  cluster.write([2, 3])
  cluster.crash_writer()
  cluster.settle()
  cluster
}

test "a late node's disk gives nothing that was cut off, even when all who knew of it are gone" {
  var cluster = with_stranded_group()
  expect cluster.values_on(c1) == [1, 2, 3]
  cluster.run_only([a1, a2, b1, b2])
  for _ in 0..each(1, 2) {
    cluster.restart_writer()
    cluster.write([4, 5])
  }

  cluster.crash_writer()
  for id in [a1, a2, b1, b2] { cluster.set_health(id, :destroyed) }
  expect cluster.machines[c1].node.log.complete == 3
  expect cluster.values_on(c1) == [1]
  expect cluster.read_disk(a1) fails :destroyed
}

test "a cut that isn't final hides nothing on a disk, since the next recovery may keep it" {
  var cluster = with_stranded_group()
  cluster.run_only([a1, a2, b1])
  cluster.restart_writer()
  expect cluster.values() == [1] and cluster.values_on(c1) == [1, 2, 3]
  cluster.crash_writer()
  cluster.settle()  // Or its last letters would bring the cut to the other three.
  cluster.run_only([b2, c1, c2])
  cluster.restart_writer()
  cluster.run_only(founders)
  cluster.settle()
  expect cluster.writer()?.durable == 3
  for id in founders { expect cluster.values_on(id) == [1, 2, 3] }
}

test "a disk can be read until its node is given up" {
  var cluster = Cluster.new(random.new(1))
  cluster.write([1])
  cluster.order(:rebuild([:node(a1)]))
  cluster.settle()
  expect cluster.values_on(a1) == [1]
  _ = cluster.give_up()
  expect cluster.read_disk(a1) fails :given_up
  cluster.set_health(a1, :destroyed)
  expect cluster.read_disk(a1) fails :destroyed
}

test "the disk of a node that a swap left out can be read" {
  var cluster = Cluster.new(random.new(1))
  cluster.write([1])
  cluster.carry_out(:replace(c2))
  cluster.carry_out(each(Order.finish, Order.abandon))
  expect cluster.values_on(c2) == [1] and cluster.values_on(c3) == [1]
}
