// Which feats the guest has done. The browser keeps that from one night to the next.
import json { Json }
import storage
import widgets/toasts
import ./night
import ./rules/feats { Feat, Watcher }
import ./sound

data DanceCard { done: List<Feat> = [] }
DanceCard is Json

live saved = storage.slot("dance-card", DanceCard {})
pub live done = @saved.value.done

var announced = Set<Feat>()

task watch_for_feats {
  var watcher = Watcher()
  var last_look = night.room.air.seconds
  loop {
    await sleep(200ms)

    // This goes by the room's own time, which stands still while the tab is hidden.
    seconds = max(0.0, night.room.air.seconds - last_look)
    last_look = night.room.air.seconds
    for feat in watcher.watch(night.room, seconds) { award(feat) }
  }
}

pub fn award(feat: Feat) {
  if @done.has(feat) or @announced.has(feat) { return }
  @announced.add(feat)
  tick_off(feat)
}

fn tick_off(feat: Feat) {
  claim sound.chime called

  @saved.change(card => if not card.done.has(feat) { card.done.push(feat) })
  sound.chime()
  toasts.show("Done: {feat.label}", kind: :success)
  if Feat.all.all(other => @done.has(other)) {
    toasts.show("Your dance card is full. Thank you for staying.", duration: 10s)
  }
}
