stet 56 sha384:658c0ceddce032c2ec93ad0d6c2df790ca35b82e3f3ce2910de0543e517042ed50e513aa28f6096ac7d51be6bb79e9c1

// The sites that the page may load from or send to. It checks each address against this as it runs (stet doc NEEDS, Pages).
limits site
  may connect to self

  // Friends' names are outside text, and the compiler checks that none becomes markup or code.
  nobody may use markup.attribute_text

  // One module uses storage. It takes each thing only from the module that holds it.
  only site/src/saving/store may use storage.slot, storage.records, Storage
  only site/src/saving/saved may use site/src/saving/store.write_memory
  only site/src/write/unsent may use site/src/saving/store.known_draft, site/src/saving/store.stored_draft, site/src/saving/store.write_draft, site/src/saving/store.set_wiped

  // A game reaches storage only from the one var that holds it.
  only site/src/play/keeper may use site/src/saving/saved.record, site/src/saving/saved.record_hints, site/src/saving/saved.finish, site/src/saving/saved.try_again
  only site/src/play/keeper, site/src/results/takeover may use site/src/saving/saved.start_over
  only site/src/results/takeover may use site/src/saving/saved.take_over
  only site/src/results/scoreboard may use site/src/saving/saved.remove_result

ui site/
