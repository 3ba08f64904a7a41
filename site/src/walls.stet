// The room takes the shape of the space that the page has for it, within reason.
import page
import ./night
import ./picture
import ./rules/room { narrowest, widest }

pub fn fitting_width() -> F64 {
  stage = page.rect(".stage") else return night.room.width
  if stage.height <= 0.0 { return night.room.width }
  (picture.height * stage.width / stage.height).round().clamp(narrowest, widest)
}

task fit_the_window {
  loop {
    await Window.wait_for(["resize"])
    width = fitting_width()
    night.change_quietly(room => room.resize(width))
  }
}
