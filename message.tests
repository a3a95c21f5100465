import codec

// A roll call, a parcel, a word that a worker has finished and a commit, as the build before tries
// sent them.
const from_before_tries: List<Text> = [
  "582a84610adfa230ad08f201c13e9d82c8a11ae6430000000083766b3f74bdf401c14bdd186400e0afd5739b",
  "583684610adfa230ad08f201c1b1b883d8d71ae6e6e782c0abfbc682241ff461020000004083766b3f74bdf401c14b"
    + "dd186400e04cd8c9cf",
  "582184610adfa230ad08f200c142db0083766b3f74bdf401c14bdd186400e0465548d4",
  "582084610adfa230ad08f200c0b7e383766b3f74bdf401c14bdd186400e06b8c74f2",
]

// What that build decodes.
data FieldsBeforeTries is Bytes { to: WorkerId, job: JobId?, round: Round, body: OldBody }
type OldBody = roll_call(OldRollCall) | parcel(OldParcel) | finished(WorkerId) | commit
data OldRollCall { asker: Size, sizes: List<Size> }
data OldParcel { asker: Size, slice: Slice, sum: List<u8> }

fn with_digests(body: OldBody) -> Body {
  match body {
    :roll_call(call) =>
      :roll_call(RollCall { asker: call.asker, sizes: call.sizes, digests: [1, none] })
    :parcel(parcel) =>
      :parcel(Parcel { asker: parcel.asker, slice: parcel.slice, sum: parcel.sum, digest_sum: 1 })
    :finished(worker) => :finished(worker)
    :commit => :commit
  }
}

fn decode_as_before_tries(sent: [u8]) -> FieldsBeforeTries? {
  decode_checked<FieldsBeforeTries>(try bytes.try_decode<List<u8>>(sent))
}

test "this build and the one before tries refuse each other's messages" {
  sent = codec.from_hex(from_before_tries[each(0..4)]) else panic("that's hex")
  expect bytes.try_decode<Message>(sent) is none

  FieldsBeforeTries { to, job, round, body } =
    decode_as_before_tries(sent) else panic("it's intact")
  message = Message {
    to,
    job,
    layout_digest: 0,
    round,
    body: with_digests(body),
    attempt: each(0, 1),
  }

  expect decode_as_before_tries(bytes.encode(message)) is none
  expect bytes.try_decode<Message>(bytes.encode(message)) == message
}

// The same four, as the build before digests sent them.
const from_before_digests: List<Text> = [
  "582d85610a8d64dfa230ad08f20100c13e9d82c8a11ae6430000000083766b3f74bdf401c14bdd18640007d141bf42",
  "583b85610a8d64dfa230ad08f20200c1b1b883d8d71ae6e6e782c0abfbc682241ff4610200000042424283766b"
    + "3f74bdf401c14bdd1864000715e1c435",
  "582485610a8d64dfa230ad08f20000c142db0083766b3f74bdf401c14bdd18640007cb42d86f",
  "582385610a8d64dfa230ad08f20200c0b7e383766b3f74bdf401c14bdd18640007ce2ae304",
]

test "a message from the build before digests is refused" {
  sent = codec.from_hex(from_before_digests[each(0..4)]) else panic("that's hex")
  expect bytes.try_decode<Message>(sent) is none
}
