// Decides which messages are queued, in what order, and which are held or set aside.
import ./details { Refusal }
import ./messages { Damage, Message }
import ./parcels { Parcel }

// In each of these, `index` is the message's position in the export.
pub data Filing { index: Size, received: Moment, parcels: List<Parcel> }
pub data Hold { index: Size, reason: Reason }
pub data SetAside { index: Size, reason: Text }

pub type Reason =
  | no_stamp
  | unreadable_stamp
  | damaged(Damage)
  | refused(Refusal)
  | no_parcel
  | several_parcels
  | no_grantor

pub data Docket { queue: List<Filing>, held: List<Hold>, set_aside: List<SetAside> }

type Verdict = accepted(Moment) | held(Reason) | set_aside(Text)

pub fn arrange(export: [Message]) -> Docket {
  // A filing has its own message's stamp and parcels, so an undated message is never queued.
  claim every filing in result.queue { is_filing_of(filing, export) }

  // An earlier stamp goes first, and a tie keeps the order of the export. So none is there twice.
  claim every j in 0..result.queue.size {
    every i in 0..j { goes_before(result.queue[i], result.queue[j]) }
  }

  // Unless it's set aside, every complete message is queued, and every other one is held, once.
  claim every index, message in export {
    result.queue.any(filing => filing.index == index)
      == (is_complete(message) and not is_set_aside(message))
  }

  claim every index, message in export {
    result.held.any(hold => hold.index == index)
      == (not is_complete(message) and not is_set_aside(message))
  }

  claim every hold in result.held { hold.index < export.size }
  claim every i in 1..result.held.size { result.held[i - 1].index < result.held[i].index }

  // The rest are listed as set aside, once each, in the export's order and with the clerk's reason.
  claim every index, message in export {
    result.set_aside.any(aside => aside.index == index) == is_set_aside(message)
  }

  claim every aside in result.set_aside {
    aside.index < export.size and export[aside.index].clerk_action == :set_aside(aside.reason)
  }

  claim every i in 1..result.set_aside.size {
    result.set_aside[i - 1].index < result.set_aside[i].index
  }

  // A message that can't be dated is held for that reason.
  claim every hold in result.held {
    (hold.reason is :no_stamp) == (export[hold.index].stamp is :missing)
      and (hold.reason is :unreadable_stamp) == (export[hold.index].stamp is :unreadable)
  }

  var queue = List<Filing>(), held = List<Hold>(), set_aside = List<SetAside>()
  for index, message in export {
    invariant every j in 0..queue.size {
      every i in 0..j { queue[i].index < queue[j].index }
    }

    invariant every hold in held { hold.index < index }
    invariant every aside in set_aside { aside.index < index }

    match judge(message) {
      :accepted(received) =>
        queue.push(Filing { index, received, parcels: message.details.parcels })
      :held(reason) => held.push(Hold { index, reason })
      :set_aside(reason) => set_aside.push(SetAside { index, reason })
    }
  }

  queue.sort_by(filing => (filing.received, filing.index))
  Docket { queue, held, set_aside }
}

fn judge(message: Message) -> Verdict {
  received = match message.stamp {
    :missing => return :held(:no_stamp)
    :unreadable => return :held(:unreadable_stamp)
    :at(moment) => moment
  }

  if message.clerk_action is :set_aside(reason) { return :set_aside(reason) }
  if message.damage is some(why) { return :held(:damaged(why)) }
  if message.details.refused.last() is some(refusal) { return :held(:refused(refusal)) }
  if message.details.parcels.is_empty() { return :held(:no_parcel) }
  if message.details.parcels.size > 1 and message.clerk_action is not :corrected {
    return :held(:several_parcels)
  }

  if message.details.grantors.is_empty() { return :held(:no_grantor) }
  :accepted(received)
}

spec fn is_complete(message: Message) -> Bool {
  message.stamp is :at(_)
    and message.damage is none
    and message.details.refused.is_empty()
    and (message.details.parcels.size == 1
      or (message.details.parcels.size > 1 and message.clerk_action is :corrected))
    and message.details.grantors.size > 0
}

// Nothing takes an undated message off the held list.
spec fn is_set_aside(message: Message) -> Bool {
  message.stamp is :at(_) and message.clerk_action is :set_aside(_)
}

spec fn is_filing_of(filing: Filing, export: [Message]) -> Bool {
  filing.index < export.size
    and export[filing.index].stamp == :at(filing.received)
    and export[filing.index].details.parcels == filing.parcels
}

pub spec fn Filing.is_for(self, number: Str) -> Bool {
  @parcels.any(parcel => parcel.normalized == number)
}

spec fn goes_before(a: Filing, b: Filing) -> Bool {
  a.received < b.received or (a.received == b.received and a.index < b.index)
}
