// What the page keeps in the browser. Every tab sees the same.
import storage
import ./paste/reading { Reading }
import ./paste/shares { TopicShare }
import ./rules/bank { Bank, Share }

live saved_bank = storage.slot("bank", Bank(), area: :unsent)

pub live bank = @saved_bank.value

pub fn add_to_bank(found: Reading) { @saved_bank.change((edit it) => found.add_to(edit it)) }

pub fn remove_questions(ids: Set<Text>) {
  @saved_bank.change((edit it) => {
    it.remove(ids)
    it.drop_unused_topics()
  })
}

pub fn set_share(topic: Str, share: Share) {
  @saved_bank.change((edit it) => {
    it.set_share(topic, share)
    it.drop_unused_topics()
  })
}

// A topic that isn't listed is left with no share.
pub fn replace_shares(shares: [TopicShare]) {
  @saved_bank.change((edit it) => {
    for topic in it.shares.keys() { it.set_share(topic, 0) }
    for entry in shares { it.set_share(entry.topic, entry.share) }
    it.drop_unused_topics()
  })
}
