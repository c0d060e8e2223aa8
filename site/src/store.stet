// The bank and the paper's format, which the page keeps in the browser. Every tab sees the same.
import json { Json }
import storage
import ./paste/reading { Reading }
import ./paste/shares { OutlineShare }
import ./rules/bank { Bank, Share }

pub type Length = Int where 1 <= it <= 999, "A paper has from 1 to 999 questions."
pub type Minutes = Int where 1 <= it <= 999, "A paper lasts from 1 to 999 minutes."

pub data Format { length: Length = 20, minutes: Minutes = 20 }
pub Format is Json

pub fn Format.limit(self) -> Size { @minutes * 60_000 }

live saved_bank = storage.slot("bank", Bank(), area: :unsent)
live saved_format = storage.slot("format", Format {})

pub live bank = @saved_bank.value
pub live is_unreadable = @saved_bank.is_unreadable
pub live format = @saved_format.value

// `unsaved` questions are in the bank until a reload.
pub type Addition = saved | unsaved | too_large

pub fn add_to_bank(found: Reading) -> Addition {
  before = @saved_bank.change((edit it) => {
    newest = copy it
    found.add_to(edit it)
    newest
  })

  if not @saved_bank.has_failed { return :saved }

  // If they stayed, no later change could be saved either.
  @saved_bank.change((edit it) => it = copy before)
  if not @saved_bank.has_failed { return :too_large }

  // This browser saves nothing, with them or without, so she may as well have them.
  @saved_bank.change((edit it) => found.add_to(edit it))
  :unsaved
}

pub fn remove_questions(ids: Set<Text>) {
  @saved_bank.change((edit it) => {
    it.remove(ids)
    it.drop_unused_topics()
  })
}

pub fn pin(id: Text) { @saved_bank.change((edit it) => it.pin(id)) }

pub fn unpin(ids: Set<Text>) { @saved_bank.change((edit it) => it.unpin(ids)) }

pub fn empty_bank() {
  @saved_bank.set(Bank())

  // A slot that can't be read already looks empty, so it saves nothing.
  if @is_unreadable { _ = Storage.set(:unsent, "bank", none) }
}

pub fn set_share(topic: Str, share: Share) {
  @saved_bank.change((edit it) => {
    it.set_share(topic, share)
    it.drop_unused_topics()
  })
}

// A topic that isn't listed is left with no share.
pub fn replace_shares(shares: [OutlineShare]) {
  @saved_bank.change((edit it) => {
    for topic in it.shares.keys() { it.set_share(topic, 0) }
    for entry in shares { it.set_share(entry.topic, entry.share) }
    it.drop_unused_topics()
  })
}

pub fn remember_format(chosen: Format) { @saved_format.set(chosen) }
