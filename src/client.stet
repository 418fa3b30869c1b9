// The rules that a client follows. Its memory of where its address is stands for an ARP cache.
import ./protocol { Announcement, HostId, Time }

pub data Memory {
  host: HostId,
  as_of: Time,  // A moment at which the host did hold the address.
  expires: Time,
}

pub type Client {
  pub readonly remember: Duration,
  pub readonly is_deaf: Bool,  // It ignores announcements.
  pub readonly memory: Memory? = none,
}

// What a client made of an announcement.
pub type Response = corrected(from: HostId) | ignored | outdated | no_news

pub fn Client.new(remember: Duration, is_deaf: Bool) -> Client { Client { remember, is_deaf } }

// Where it sends its requests. A failed request doesn't change this, which is why outages linger.
pub fn Client.destination(self, now: Time) -> HostId? {
  if @memory is some(memory) and now < memory.expires { memory.host } else { none }
}

// A client with no destination asks who has the address. It doesn't remember that nobody answered.
pub fn Client.learn(edit self, answer: HostId?, now: Time) {
  // An answer is news as of now, so no announcement that's already on its way can undo it.
  claim @memory?.host == answer
  claim if @memory is some(kept) { kept.as_of == now }

  @memory = answer.map(host => Memory { host, as_of: now, expires: now + @remember })
}

pub fn Client.hear(edit self, announcement: Announcement, now: Time) -> Response {
  // A client never swaps what it knows for older news.
  claim @memory == old @memory
    or (old @memory is some(was)
      and @memory is some(kept)
      and kept.as_of > was.as_of
      and kept.as_of == announcement.sent
      and kept.host == announcement.host)

  // Newer news corrects every client that listens and remembers a host.
  claim if not @is_deaf
      and old @memory is some(was)
      and now < was.expires
      and was.as_of < announcement.sent {
    @memory?.host == announcement.host
  }

  memory = @memory else return :no_news
  if now >= memory.expires { return :no_news }

  is_change = announcement.host != memory.host
  if @is_deaf {
    return if is_change { :ignored } else { :no_news }
  }

  if announcement.sent <= memory.as_of {
    return if is_change { :outdated } else { :no_news }
  }

  @memory = Memory { host: announcement.host, as_of: announcement.sent, expires: now + @remember }
  if is_change { :corrected(memory.host) } else { :no_news }
}
