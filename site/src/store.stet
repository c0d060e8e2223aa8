// What the page keeps in the browser. Every tab sees the same.
import storage
import ./paste/reading { Reading }
import ./rules/bank { Bank }

live saved_bank = storage.slot("bank", Bank(), area: :unsent)

pub live bank = @saved_bank.value

pub fn add_to_bank(found: Reading) { @saved_bank.change((edit it) => found.add_to(edit it)) }

pub fn remove_questions(ids: Set<Text>) {
  @saved_bank.change((edit it) => {
    it.remove(ids)
    it.drop_unused_topics()
  })
}
