stet 56 sha384:658c0ceddce032c2ec93ad0d6c2df790ca35b82e3f3ce2910de0543e517042ed50e513aa28f6096ac7d51be6bb79e9c1

// The sites that the page may load from or send to. It checks each address against this as it runs (stet doc NEEDS, Pages).
limits site
  may connect to self

  // These two are part of the guard on saved kicks, which the top of site/src/app.stet explains.
  only site/src/scores may use Storage.set_file
  only site/src/scores may use site/src/scores.stet except site/src/scores.entries, site/src/scores.has_unreadable, site/src/scores.is_read, site/src/scores.record_in_secret, site/src/scores.reveal_all, site/src/scores.erase

  // Every sound is made in one module, so that "Mute" can silence them all.
  only site/src/sound may use Media

ui site/
