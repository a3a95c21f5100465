// A cluster's messages in flight, numbered from the oldest.
//
// There can be one for each buffer of each worker, and any of them may arrive next. Taking one from
// the middle of a single queue would move thousands of others, so such a queue is cut in two, and
// they form a tree. While only the oldest or the newest arrive, it stays one queue.

import ./message { Message }

// A queue is cut in two if taking a message from it would move more than this many.
const most_moved = 128

pub type Network { pub readonly size: Size, shape: Shape }
  claim @size == @items().size
  claim if @shape is :halves(halves) { halves.older.size > 0 and halves.newer.size > 0 }

type Shape = queue(Deque<Message>) | halves(Halves)
type Halves { older: Network, newer: Network }

pub fn Network.new() -> Network { Network.of([]) }

fn Network.of(take messages: List<Message>) -> Network {
  claim result.items() == old messages

  Network { size: messages.size, shape: :queue(Deque.of(messages)) }
}

fn joined(take older: Network, take newer: Network) -> Network {
  proved require older.size > 0 and newer.size > 0
  claim result.items() == (old older).items() + (old newer).items()

  Network { size: older.size + newer.size, shape: :halves(Halves { older, newer }) }
}

pub spec fn Network.items(self) -> [Message] {
  match @shape {
    :queue(messages) => messages.items()
    :halves(halves) => halves.older.items() + halves.newer.items()
  }
}

pub fn Network.push(edit self, take message: Message) {
  claim @items() == (old self).items() + [old message]
  claim terminates
  decreases @size

  // The tree only gets deeper once its newer half has caught up, which keeps it shallow.
  if @shape is :halves(halves) and halves.newer.size >= halves.older.size {
    self = joined(replace(edit self, Network.new()), Network.of([message]))
    return
  }

  @size += 1
  match edit @shape {
    :queue(messages) => messages.push_back(message)
    // allow(deep-input): each new level takes as many pushes as the older half holds
    :halves(halves) => halves.newer.push(message)
  }
}

// Takes out one message, and keeps the rest in order.
pub fn Network.remove(edit self, index: Size) -> Message {
  require index < @size
  claim result == (old self).items()[index] and @items() == (old self).items().without(index)
  claim terminates
  decreases @size

  if edit @shape is :queue(messages) and most_moved < index < messages.size - most_moved {
    var older = replace(edit messages, Deque()).into_list()
    newer = older.split_off(older.size / 2)
    self = joined(Network.of(older), Network.of(newer))
  }

  @size -= 1
  match edit @shape {
    :queue(messages) => messages.remove(index)
    :halves(halves) => {
      message = if index < halves.older.size {
        // allow(deep-input): a cut halves a queue, and `push` keeps the tree shallow
        halves.older.remove(index)
      } else {
        halves.newer.remove(index - halves.older.size)
      }

      if halves.older.size == 0 {
        self = replace(edit halves.newer, Network.new())
      } else if halves.newer.size == 0 {
        self = replace(edit halves.older, Network.new())
      }

      message
    }
  }
}
