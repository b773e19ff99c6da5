import widgets/dialog { Dialog }
import widgets/shortcuts
import ../keys

pub view Help(on.close) {
  <Dialog aria-label="How to play" on.close={on.close()}>
    <div class="stack">
      // With the focus on the button, a small window would open at the end.
      <h2 tabindex="-1" autofocus style.outline="none">"How to play"</h2>
      <p>
        <b>"By day, "</b>
        "ride down one road and sell one onion. Each village buys three letters, at its own "
        "prices, and no village buys twice. The gold tags are the sales that you can try."
      </p>
      <p>
        <b>"By night, "</b>
        "hang all the onions that are left in a word. Sell the T from STAPLE, and you could make "
        "LEAPS. They glow when they spell one that’s in the seller’s word book, which has plurals "
        "but no names."
      </p>
      <p>
        <b>"Plan a loop. "</b>
        "A complete round makes eight sales, and the last is in a village next to home. The onion "
        "that you keep has to be a word too: A, I or O."
      </p>
      <p>
        <b>"Try it in pencil. "</b>
        "Switch on “Plan”, and tags are pencilled in, not sold. Choose a pencilled tag to rub it out "
        "with all that follows, or another in that village to swap the letter. The pencil doesn’t "
        "know which letters make words. “Follow the plan” tries its first stop, and any sales that "
        "you turn back go into pencil again."
      </p>
      <p>
        <b>"Try another ending. "</b>
        "The arrow on a line of the diary, “Turn back to here”, takes you to the morning after that "
        "night, even from home, and puts your later sales in pencil."
      </p>
      <p><b>"At home, "</b>"see how near you came to the best possible takings."</p>
      <shortcuts.Sheet commands={keys.commands} class="wide-only"/>
      <button class="primary" on.click={on.close()}>"On your bike"</button>
    </div>
  </Dialog>
}
