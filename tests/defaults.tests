// Checks the numbers that README.md gives for groups, buffers and memory.
import neighbors { Buffers, Cluster, Layout }
import ./machines { one_each }

test "groups have 8 members, and a worker has two buffers of 64 KiB" {
  expect Layout.new(one_each(72)).groups.all(group => group.size == 8)
  expect Cluster.new(one_each(72)).layout.groups.all(group => group.size == 8)
  expect Buffers {} == Buffers { size: 65_536, count: 2 }
}

test "in a group of 5, the parity is a quarter of the largest neighbor's state" {
  var cluster = Cluster.new(one_each(5))
  for id, size in [4000, 400, 40, 4, 0] { cluster.save(id, 1, List.filled(size, u8(7))) }
  cluster.run()
  expect cluster.worker(0).bytes_held() == 4000 + 100
  expect cluster.worker(1).bytes_held() == 400 + 1000
  expect cluster.worker(4).bytes_held() == 1000
}

test "15 machines with one worker each can't be shared out among themselves, and 16 can" {
  count = each(15, 16)
  var layout = Layout.new(one_each(count))
  movers = layout.share_out("m0", one_each(count)[1..]) catch :no_place(_) { [] }
  expect movers.size == if count == 16 { 1 } else { 0 }
}
