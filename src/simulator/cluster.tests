import ../protocol/membership { Site }
import ../protocol/records { Reading }
import ../protocol/samples { a1, a2, b1, b2, c1, c2, c3 }

const founders = [a1, a2, b1, b2, c1, c2]

fn Cluster.settle(edit self) {
  for _ in 0..300 { _ = @advance() }
}

fn Cluster.carry_out(edit self, order: Order) {
  @order(order)
  @settle()
}

fn Cluster.write(edit self, values: [Int]) {
  @carry_out(:write(values.map(value => Reading { pile: 1, value })))
}

fn Cluster.restart_writer(edit self) {
  @crash_writer()
  @start_writer()
  @settle()
}

fn Cluster.run_only(edit self, running: [NodeId]) {
  for id in @machines.keys() {
    @set_health(id, if running.has(id) { :up } else { :down })
  }
}

fn Cluster.values(self) -> List<Int>? { (try @writer()).log.map(record => record.reading.value) }

fn founders_in(mask: Int) -> List<NodeId> {
  founders.filter(id => ((mask >> (Int(id.site) * 2 + id.number - 1)) & 1) == 1)
}

test "any four nodes take a write and any three recover it, but no fewer do" {
  for write_mask in 0..64 {
    holders = founders_in(write_mask)
    var written = Cluster.new(random.new(write_mask))
    written.run_only(holders)
    written.write([1, 2])
    expect written.writer()?.durable == if holders.size >= 4 { 2 } else { 0 }
    if holders.size < 4 { continue }
    for recovery_mask in 0..64 {
      survivors = founders_in(recovery_mask)
      var cluster = copy written
      cluster.run_only(survivors)
      cluster.restart_writer()
      if survivors.size >= 3 {
        expect cluster.values() == [1, 2]
      } else {
        expect cluster.values() is none
      }
    }
  }
}

test "a whole group that was cut off doesn't return when the late nodes outnumber the rest" {
  var cluster = Cluster.new(random.new(1))
  cluster.write([1])
  cluster.run_only([c1, c2])
  cluster.write([2])
  cluster.run_only([a1, a2, b1, b2])
  cluster.crash_writer()
  for id in [a1, a2, b1, b2] { cluster.network.block(id, 2) }
  cluster.restart_writer()
  cluster.network.heal()
  cluster.run_only([a1, c1, c2])
  cluster.restart_writer()
  expect cluster.values() == [1]
}

test "a destroyed site is rebuilt a node at a time, and can then outlive another" {
  (lost, next) = each((Site.a, Site.b), (Site.b, Site.c), (Site.c, Site.a))
  var cluster = Cluster.new(random.new(1))
  dead = founders.filter(id => id.site == lost)
  for id in dead { cluster.set_health(id, :destroyed) }
  for id in dead {
    cluster.carry_out(:replace(id))
    cluster.write([id.number])
    cluster.carry_out(:finish)
  }

  cluster.run_only(cluster.machines.keys().filter(id => id.site != next))
  expect dead.all(id => cluster.machines[id].health is :destroyed)
  cluster.restart_writer()
  cluster.write([3])
  expect cluster.values() == [1, 2, 3] and cluster.writer()?.durable == 3
}

test "a swap outlasts the writer, and can still go either way" {
  (ending, kept) = each((Order.finish, c3), (Order.abandon, c2))
  var cluster = Cluster.new(random.new(1))
  cluster.carry_out(:replace(c2))
  cluster.write([1])
  cluster.restart_writer()
  cluster.carry_out(ending)
  cluster.run_only([a1, a2, b1, kept])
  cluster.write([2])
  cluster.run_only([b2, c1, kept])
  cluster.restart_writer()
  expect cluster.values() == [1, 2]
}

test "a writer that's down or recovering takes no orders" {
  var cluster = Cluster.new(random.new(1))
  cluster.crash_writer()
  expect cluster.write([1]) fails WriterIsDown {}
  cluster.start_writer()
  expect cluster.write([1]) fails Refusal.recovering
}

test "starting a writer that's still recovering doesn't start it again" {
  var cluster = Cluster.new(random.new(1))
  cluster.run_only(founders[..each(2, 3)])
  cluster.restart_writer()
  cluster.start_writer()
  expect cluster.epoch == 2
}
