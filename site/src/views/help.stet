import widgets/dialog
import widgets/shortcuts { KeyCaps }

pub view Help() {
  var is_open = false

  <button class="ghost small" on.click={@is_open = true}>"How to play"</button>
  if @is_open {
    <dialog.Dialog aria-label="How to play" on.close={@is_open = false}>
      <div class="stack">
        <h2 tabindex="-1" autofocus>"One shadow is lying"</h2>
        <p>
          "This planet turns so slowly that a caravan can keep pace with the evening. At each of "
          "twelve camps, one wagon, mast or animal casts a false shadow. Pick it, and accuse it."
        </p>
        <Diagram/>
        <p>
          "Hills stretch and bend every shadow, but they can't move its tip off the ray from the "
          "sun. A false direction or length does. A false outline keeps its tip, and gets a sail, "
          "a hump or some other part too large or too small."
        </p>
        <p>"Catches make the lies subtler, and misses make them bolder."</p>
        <Keys/>
        <h3>"Keeping watch"</h3>
        <p>
          "\"Keep watch\" starts a run of camps with one kind of lie, and no sunlines. It ends at "
          "your third escape, or your second catch of the subtlest lie. Its result is the smallest "
          "size that you caught more often than it escaped."
        </p>
        <p>
          "The watch book keeps your results in this browser, and each watch starts two levels "
          "bolder than the last result of its kind. You can go back to the caravan at any time, "
          "and the journey and the watch will both wait for you."
        </p>
        <button class="primary" on.click={@is_open = false}>"Back to the camp"</button>
      </div>
    </dialog.Dialog>
  }
}

view Diagram() {
  <svg
    viewBox="0 0 400 130"
    role="img"
    aria-label="A ray passes from the sun over a mast, and meets a hillside at the shadow's tip"
  >
    <rect width="400" height="130" fill="#3b2a63"/>
    <path d="M0 112 Q80 86 160 104 T340 88 Q375 72 400 80 V130 H0 Z" fill="#d98a6c"/>
    <path d="M160 106 Q240 124 340 90" fill="none" stroke="#140c22" stroke-width="6"/>
    <path d="M160 104 V52" stroke="#fff3dc" stroke-width="3"/>
    <path d="M160 56 L136 63 L160 70 Z" fill="#e0402f"/>
    <path d="M30 26 L340 88" stroke="#ffcd7d" stroke-dasharray="4 4"/>
    <circle cx="30" cy="26" r="11" fill="#fff3dc"/>
    <circle cx="340" cy="88" r="4" fill="#ffcd7d"/>
  </svg>
}

view Keys() {
  <p class="keys muted wide-only">
    <span><KeyCaps keys="1"/>" to "<KeyCaps keys="9"/>" pick"</span>
    <span><KeyCaps keys="z"/>" look closer"</span>
    <span><KeyCaps keys="a"/>" accuse"</span>
    <span><KeyCaps keys="s"/>" sunline"</span>
    <span><KeyCaps keys="t"/>" truth"</span>
    <span><KeyCaps keys="n"/>" next"</span>
  </p>
}
