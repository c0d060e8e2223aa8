// The exam's share for each topic, which can be typed or pasted from its outline.
import widgets/dialog
import ../paste/shares { read_outline }
import ../store
import ../wording { percent }

pub view SharesForm() {
  var is_pasting = false
  live total = store.bank.total_share()

  <section class="panel">
    <header>
      <h2>"Topic shares"</h2>
      <button on.click={@is_pasting = true}>"Paste the exam's outline"</button>
    </header>
    <div class="shares">
      for topic, share in store.bank.shares {
        <label>
          {topic}
          <span class="input">
            <input
              inputmode="decimal"
              aria-label="Share of {topic}"
              value={share}
              on.change={store.set_share(topic, value)}
            />
            <span class="unit">"%"</span>
          </span>
          <small>{store.bank.count_in(topic).with_noun("question", "questions")}</small>
        </label>
      }
    </div>
    <p class="total" class.notice={@total != 100}>
      if @total == 0 {
        "No topic has a share yet."
      } else if @total == 100 {
        "These add up to 100%."
      } else {
        "These add up to {percent(@total)}, so papers will take them in proportion."
      }
    </p>
    if @is_pasting { <OutlineDialog on.close={@is_pasting = false}/> }
  </section>
}

view OutlineDialog(on.close) {
  var text = ""
  live outline = read_outline(@text, store.bank)

  <dialog.Dialog aria-label="Paste the outline" on.close={on.close()}>
    <form
      on.submit={
        store.replace_shares(@outline.shares)
        on.close()
      }
    >
      <h2>"Paste the outline"</h2>
      <label>
        "One topic on each line"
        <textarea rows="6" placeholder="Networking: 35%" value={edit @text}></textarea>
      </label>
      <ul class="outline">
        for i, entry in @outline.shares key i {
          count = store.bank.count_in(entry.topic)
          <li class.warning={count == 0}>
            "{entry.label}: {percent(entry.share)}, with {count} in the bank"
          </li>
        }
        for i, line in @outline.unread key i { <li class="danger">"Not understood: {line}"</li> }
      </ul>
      <footer>
        <button type="button" on.click={on.close()}>"Cancel"</button>
        <button class="primary" disabled={@outline.shares.is_empty()}>"Replace the shares"</button>
      </footer>
    </form>
  </dialog.Dialog>
}
