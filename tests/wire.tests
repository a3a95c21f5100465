// Pins the bytes that travel, which have to stay the same for two builds to share a job.
import bytes
import codec
import neighbors { Plan }
import ./job { Job, first_states }

const first_message = "584686610a1a548d64dfa230ad08f2011fda8fb913555769d400c13e9d83d802c8a11ae6631f"
  + "773ec42bb7b540cfe0e0430000000083766b3f74bdf401c14bdd18640007f330c305"

const spares_report = "583186e63d0fa099a232cf08f2bdf484aa531a54ef5a2afa021fda8fb913555769d40382f27f"
  + "45dd030160010107014c04be92"

const first_plan = "57844a0a3f7408f2bdf4620101c14bdd1864070109cb56d1"

fn expect_to_travel_as<T: bytes.Bytes<bytes.Anywhere> + Equal + Owned>(value: T, hex: Str) {
  sent = bytes.encode(value)
  expect codec.hex(sent) == hex
  expect bytes.try_decode<T>(sent) == value
}

test "a message travels as these bytes, and decodes to what was sent" {
  var job = Job.new(id: 7)
  job.workers[0].save(100, copy "AAAA".bytes)
  expect_to_travel_as(job.workers[0].next_message() else panic("it calls the roll"), first_message)
}

test "so do a report and a plan" {
  var job = Job.new(id: 7)
  job.complete(100, first_states)
  job.replace_birch()
  reports = List.filled_by(3, id => job.workers[id].halt(1))
  expect_to_travel_as(reports[1], spares_report)
  expect_to_travel_as(Plan.new(job.layout, reports, job: 7), first_plan)
}
