// The messages that a worker has yet to send, or to handle.

import ./message { Message, Round, Subject }

pub type Mailbox {
  pub readonly outbox: Deque<Message> = Deque(),
  // Messages of a round that the worker hasn't joined yet.
  pub readonly early: Map<(Round, Subject), Message> = Map(),
}

pub fn Mailbox.new() -> Mailbox { Mailbox {} }

pub spec fn Mailbox.has(self, message: Message) -> Bool {
  @outbox.items().has(message) or any _, kept in @early { kept == message }
}

pub inline fn Mailbox.send(edit self, take message: Message) { @outbox.push_back(message) }

pub inline fn Mailbox.next_to_send(edit self) -> Message? { @outbox.pop_front() }

// It keeps just the newest copy of each message, so that tries don't pile up at a slow worker.
pub fn Mailbox.keep_early(edit self, take message: Message) {
  key = (message.round, message.body.subject())
  if @early.get(key) is some(kept) and kept.attempt >= message.attempt { return }
  @early[key] = message
}

// The worker sends its early messages to itself, so that all messages are handled in one place.
pub fn Mailbox.resend_early(edit self) {
  claim every queued: Message {
    if @has(queued) { (old self).has(queued) }
  }

  for _, message in take replace(edit @early, Map()) { @outbox.push_back(message) }
}
