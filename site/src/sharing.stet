// Sending a kick to a friend, and opening one that was sent.
import browser
import router
import widgets/toasts
import ./playback
import ./rules/kick { Shot }
import ./rules/link { code_for, shot_from }

pub action copy_link(shot: Shot) {
  skip if running

  link = "{window.location.origin}{window.location.pathname}?kick={code_for(shot)}"
  if await Clipboard.write(link) {
    toasts.show("Link copied. It replays this very kick.", kind: :success)
  } else {
    toasts.show(
      "This browser wouldn't copy the link, which is {link}",
      kind: :warning,
      duration: 0s,
    )
  }
}

pub fn open_link() {
  code = router.query("kick") else return
  if shot_from(code) is some(shot) {
    playback.watch(shot, :shared)
  } else {
    toasts.show("The kick in that link couldn't be read.", kind: :error)
  }
}
