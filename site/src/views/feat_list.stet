import icons { Icon }
import ../dance_card
import ../rules/feats { Feat }
import ../tools

pub view FeatList() {
  <section aria-label="Dance card">
    <h2>
      "Dance card "
      <small>"{Feat.all.count(feat => dance_card.done.has(feat))} of {Feat.all.size}"</small>
    </h2>
    <ul>
      for feat in Feat.all {
        is_done = dance_card.done.has(feat)
        <li class.done={is_done}>
          // A finger can't hover for the tooltip, so a press gives the tip too.
          <button class="plain" data-tip={feat.tip} on.click={tools.say(feat.tip)}>
            if is_done { <Icon name={icons.circle_check}/> } else { <Icon name={icons.circle}/> }
            {feat.label}
            if is_done { <span class="sr-only">"(done)"</span> }
          </button>
        </li>
      }
    </ul>
  </section>
}
