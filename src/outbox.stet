// What the relay has for its clients, until the server passes it on.
import ./protocol { Message }
import ./screen { AiredLine }

pub type ClientId = Int

pub type Output = send(ClientId, Message) | close(ClientId)

pub type Outbox {
  pub readonly waiting: List<Output> = [],
  pub readonly taken: ProofOnly<List<Output>> = proof_only([]),  // all that has left, in order
}

// Returns every message that there has been for this client, in order.
pub spec fn Outbox.sent_to(self, id: ClientId) -> List<Message> {
  opaque
  (@taken + @waiting).flat_map(output => {
    if output is :send(to, message) and to == id { [message] } else { [] }
  })
}

pub spec fn Outbox.cues_to(self, id: ClientId) -> List<AiredLine> {
  @sent_to(id).flat_map(message => if message is :cue(line) { [line] } else { [] })
}

pub spec fn Outbox.last_live_to(self, id: ClientId) -> Message? {
  @sent_to(id).filter(message => message is :live(_)).last()
}

pub fn Outbox.new() -> Outbox {
  claim every id: ClientId { result.sent_to(id) == [] }

  Outbox {}
}

pub fn Outbox.send(edit self, id: ClientId, take message: Message) {
  claim @sent_to(id) == (old self).sent_to(id) + [old message]
  claim every other: ClientId { other == id or @sent_to(other) == (old self).sent_to(other) }
  claim @last_live_to(id)
    == if old message is :live(_) { old message } else { (old self).last_live_to(id) }

  @waiting.push(:send(id, message))
}

pub fn Outbox.close(edit self, id: ClientId) {
  claim every each: ClientId { @sent_to(each) == (old self).sent_to(each) }

  @waiting.push(:close(id))
}

// Returns what has been added since the last call, in order.
pub fn Outbox.take_waiting(edit self) -> List<Output> {
  claim result == old @waiting and @waiting == [] and @taken == old @taken + result
  claim every id: ClientId { @sent_to(id) == (old self).sent_to(id) }

  @taken = proof_only(@taken + @waiting)
  replace(edit @waiting, [])
}
