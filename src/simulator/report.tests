import random
import ../protocol/records { Reading }
import ../protocol/samples { a1, a2, b1, c1, c2 }

test spans {
  []                 => "-"
  [4]                => "4"
  [1, 2, 3, 5, 7, 8] => "1-3, 5, 7-8"
}

expect describe_event(:filled(a1, b1, [2, 3])) == "a1 fills in records 2-3 from b1"
expect describe_event(:refused(a1, [4])) == "a1 refuses stale record 4"

test "the table has each node's holes, and only durable groups are read" {
  var cluster = Cluster.new(random.new(1))
  cluster.set_health(c2, :destroyed)
  cluster.network.isolate(c1)
  cluster.network.block(a2, 3)
  for pile in [1, 2] {
    cluster.order(:write([Reading { pile, value: 40 }, Reading { pile, value: -2 }]))
  }

  for _ in 0..100 { _ = cluster.advance() }
  expect describe_readings(cluster.writer() else panic("it's up")) == "group 1-2: P1=40 P1=-2\n"
  expect describe_cluster(cluster) == """
    writer: epoch 1, durable point 2, written to 4
    members: a1 a2 b1 b2 c1 c2
    node  state         epoch  complete  holds   holes
    a1    up                1         4  1-4     -
    a2    up                1         2  1-2, 4  3
    b1    up                1         4  1-4     -
    b2    up                1         4  1-4     -
    c1    up, isolated      1         0  -       -
    c2    destroyed         -         -  -       -

    """
}
